#!/usr/bin/env python3
"""A job with so many threads and descriptors that reading each thread's would take many seconds."""
from harness import *

CROWDED = python("""
    import resource
    _, most = resource.getrlimit(resource.RLIMIT_NOFILE)
    resource.setrlimit(resource.RLIMIT_NOFILE, (most, most))
    files = [os.open('/dev/null', os.O_RDONLY) for _ in range(4000)]
    for _ in range(500): threading.Thread(target=time.sleep, args=[99]).start()
    ready()""")


@lone_case
def a_planners_own_lock_holds_up_neither_its_extension_nor_its_release():
    with Wrapper(CROWDED):
        for take_lock in [take_flock_by_a_child, take_ofd_lock]:
            with open("map", "w") as ours:
                grant = pause("map", hold_ms=10_000)
                take_lock(ours)
                started = time.monotonic()
                assert extend(grant, files=needs("routes"))["type"] == "granted"
                assert time.monotonic() - started < 2

                other = ask("routes")
                time.sleep(0.05)
                started = time.monotonic()
                assert release(grant) == "released" and time.monotonic() - started < 2
                assert release(receive(other)) == "released"


@case
def a_threads_own_ofd_lock_is_still_in_the_way_of_an_extension_and_makes_a_holder():
    job = """
        def work():
            unshare_descriptors()
            lock('routes', 'ofd')
            ready(); time.sleep(99)
        if os.fork() == 0: threading.Thread(target=work).start()
        else: time.sleep(99)"""
    with Wrapper(python(job)), open("map", "w") as ours:
        grant = pause("map")
        take_ofd_lock(ours)
        reply = extend(grant, files=needs("routes"))
        assert reply.get("reason") == "paused_for_others", reply
        assert [wait["cause"]["path"] for wait in reply["waits"]] == [os.path.abspath("routes")]
        assert release(grant) == "released"

        with ask("routes", gather_ms=30_000):
            eventually(lambda: status().get("gathering") == dict(stopped=1, running=1))
