#!/usr/bin/env python3
"""A job of 1,000 processes with 5,000 locks, and 500 requests at once."""
from harness import *

JOB = """
    done, done_writer = os.pipe()
    for process in range(1000):
        if os.fork() == 0:
            for number in range(5):
                fcntl.flock(os.open(f'{process}.{number}', os.O_CREAT), fcntl.LOCK_EX)
            os.close(done_writer)
            time.sleep(999)
    os.close(done_writer)
    os.read(done, 1)
    ready(); time.sleep(999)"""


@lone_case
def a_large_job_and_many_requests():
    with Wrapper(python(JOB)) as wrapper:
        started = time.monotonic()
        every_file = [f"{process}.{number}" for process in range(1000) for number in range(5)]
        first = pause("routes")
        print(f"granted in {first['waited_ms']} ms")
        assert len(pause(*every_file, wait_ms=0)["waits"]) == 5000

        callers = [ask(f"{number}.{number % 10}", wait_ms=0) for number in range(500)]
        replies = [receive(caller) for caller in callers]
        for number, reply in enumerate(replies):
            assert (reply["type"] == "granted") == (number % 10 >= 5)
            if reply["type"] == "granted":
                release(reply)

        assert len(extend(first, files=needs(*every_file))["waits"]) == 5000
        additions = [needs(f"{number}.{number % 10}") for number in range(500)]
        callers = [send(type="extend", id=first["id"], files=files) for files in additions]
        for number, caller in enumerate(callers):
            assert (receive(caller)["type"] == "granted") == (number % 10 >= 5)

        assert wrapper.is_frozen()
        release(first)
        assert wrapper.is_running()

        half = every_file[:2500]
        with ask(*half, gather_ms=60_000, wait_ms=60_000):
            eventually(lambda: "gathering" in status())
            assert status()["gathering"] == dict(stopped=501, running=500)
        eventually(lambda: not status()["waiting"])
        assert wrapper.is_running()
        print(f"all took {time.monotonic() - started:.1f} s")
