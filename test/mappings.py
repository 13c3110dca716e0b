#!/usr/bin/env python3
"""Locks with no known holder, on files that the job has or hasn't mapped into memory."""
from harness import *

OFD_LOCK = "take_ofd_lock(fd)"
CHILD_FLOCK = "take_flock_by_a_child(fd, '--shared')"


def indexer(lock="", then="ready(); time.sleep(99)"):
    """A job that keeps `map` by a mapping alone."""
    with open("map", "w") as file:
        file.write("aisles")
    return python(f"""
        fd = os.open('map', os.O_RDWR)
        {lock}
        unmap = keep_by_mapping(fd)
        signal.signal(signal.SIGUSR1, lambda *_: unmap())
        {then}""")


def child_of(wrapper):
    lists = [open(f"/proc/{pid}/task/{pid}/children").read() for pid in wrapper.threads()]
    return int("".join(lists))


def expect_grant(path, **options):
    reply = pause(path, wait_ms=200, **options)
    assert reply["type"] == "granted" and reply["waits"] == [], reply
    return reply


@case
def an_ofd_lock_that_a_mapping_keeps_is_in_the_way_until_it_is_unmapped():
    with Wrapper(indexer(OFD_LOCK)) as wrapper:
        [pid] = wrapper.threads()
        expect_refusal("timed_out", "ofd", "exclusive", pid)
        code, _, errors = command("pause", "--wait", "200ms", "map")
        assert code == 1 and "exclusive ofd held by" in errors, errors
        assert wrapper.is_running()

        os.kill(pid, signal.SIGUSR1)
        eventually(lambda: os.path.abspath("map") not in open(f"/proc/{pid}/maps").read())
        expect_grant("map")


@case
def a_shared_flock_whose_taker_has_exited_is_only_in_the_way_of_a_writer():
    with Wrapper(indexer(CHILD_FLOCK)) as wrapper:
        expect_refusal("timed_out", "flock", "shared", *wrapper.threads())
        expect_grant("map", mode="shared")


@case
def a_planner_can_lock_a_mapped_file_and_extend_its_pause():
    with Wrapper(indexer()):
        for take_lock in [take_ofd_lock, take_flock_by_a_child]:
            first = expect_grant("map")
            with open("map", "r+") as ours:
                take_lock(ours)
                second = expect_grant("map")
                assert release(first) == "released"
                third = expect_grant("map")
                assert release(second) == release(third) == "released"


@case
def a_planners_locks_on_mapped_files_do_not_cost_it_an_extension_under_the_same_id():
    with Wrapper(indexer()):
        for take_lock in [take_ofd_lock, take_flock_by_a_child]:
            grant = expect_grant("routes")
            with open("map", "r+") as ours:
                take_lock(ours)
                assert extend(grant, files=needs("map"))["type"] == "granted"
                assert extend(grant, hold_ms=90_000)["type"] == "granted"
                assert release(grant) == "released"


@case
def a_file_that_the_job_keeps_locked_by_a_mapping_is_not_added_to_a_pause():
    with Wrapper(indexer(OFD_LOCK)):
        grant = expect_grant("routes")
        reply = extend(grant, files=needs("map"))
        assert reply["type"] == "refused" and reply["waits"][0]["cause"]["kind"] == "ofd", reply
        assert release(grant) == "released"


@case
def a_lock_from_before_the_pause_is_the_jobs_though_nobody_had_named_its_file():
    with Wrapper(indexer(OFD_LOCK)) as wrapper:
        first = expect_grant("routes")
        expect_refusal("paused_for_others", "ofd", "exclusive", *wrapper.threads())
        assert release(first) == "released"


@case
def a_lock_on_a_file_that_the_job_has_not_mapped_is_ignored():
    with Wrapper(indexer()), open("routes", "w") as ours:
        take_ofd_lock(ours)
        expect_grant("routes")


@case
def the_mapping_may_be_in_a_child_or_outlive_the_first_thread():
    in_a_child = "os.fork() and (unmap(), ready()); time.sleep(99)"
    start_thread = "threading.Timer(0.1, lambda: (ready(), time.sleep(99))).start()"
    for then in [in_a_child, f"{start_thread}; exit_thread()"]:
        with fresh_folder(), Wrapper(indexer(OFD_LOCK, then)):
            reply = pause("map", wait_ms=200)
            assert [wait["cause"].get("kind") for wait in reply["waits"]] == ["ofd"], reply


@case
def an_outsiders_flock_is_ignored_until_its_taker_exits():
    with Wrapper(indexer()) as wrapper, open("map") as ours:
        source = f"take_flock({ours.fileno()}); os.read(0, 1)"
        options = dict(stdin=subprocess.PIPE, pass_fds=[ours.fileno()])
        with subprocess.Popen(python(source), **options) as taker:
            eventually(lambda: "FLOCK" in open(f"/proc/self/fdinfo/{ours.fileno()}").read())
            assert release(expect_grant("map")) == "released"

            expect_grant("routes")
            taker.stdin.close()
            os.waitid(os.P_PID, taker.pid, os.WEXITED | os.WNOWAIT)  # It stays in /proc.
            expect_refusal("paused_for_others", "flock", "exclusive", *wrapper.threads())


@case
def an_outsiders_flock_that_ends_with_its_taker_is_never_blamed():
    with Wrapper(indexer()):
        loop = "for _ in {1..300}; do flock --no-fork map sleep 0.002; done"
        with subprocess.Popen(shell(loop)) as outsider:
            while outsider.poll() is None:
                release(expect_grant("map"))


@case
def a_planners_lock_outlasts_a_forwarded_signal_but_not_a_continue_from_outside():
    then = "signal.signal(signal.SIGHUP, lambda *_: None); ready(); time.sleep(99)"
    with Wrapper(indexer(then=then)) as wrapper:
        first = expect_grant("map")
        with open("map", "r+") as ours:
            take_ofd_lock(ours)
            wrapper.process.send_signal(signal.SIGHUP)
            eventually(lambda: "when its pauses end" in open("log").read())
            second = expect_grant("map")
            assert release(first) == "released"

            os.kill(*wrapper.threads(), signal.SIGCONT)
            eventually(lambda: "revoked" in open("log").read())
            assert release(second) == "not_held"


@case
def a_planners_lock_is_still_its_own_when_a_frozen_process_is_killed():
    with Wrapper(indexer(then="os.fork() or ready(); time.sleep(99)")) as wrapper:
        first = expect_grant("map")
        with open("map", "r+") as ours:
            take_ofd_lock(ours)
            os.kill(child_of(wrapper), signal.SIGKILL)
            eventually(lambda: len(wrapper.threads()) == 1)
            expect_grant("map")
            assert release(first) == "released"


@case
def a_child_that_is_continued_and_locks_its_parents_mapping_as_it_exits_revokes_the_pause():
    child = """if os.fork() == 0:
            signal.signal(signal.SIGCONT, lambda *_: (take_flock(fd), os._exit(0)))
            ready()
            while True: time.sleep(0.01)"""
    with Wrapper(indexer(child, then="open('mapped', 'w'); time.sleep(99)")) as wrapper:
        eventually(lambda: os.path.exists("mapped"))
        grant = expect_grant("map")
        pid = child_of(wrapper)

        # The wrapper may freeze the child again before it has locked.
        eventually(lambda: os.kill(pid, signal.SIGCONT) or "revoked" in open("log").read())
        assert release(grant) == "not_held"


@case
def a_planners_lock_is_still_its_own_when_an_orphan_that_had_exited_is_cleared_away():
    start_orphan = "signal.signal(signal.SIGUSR2, lambda *_: os.system('(true &)'))"
    with Wrapper(indexer(then=f"{start_orphan}; ready(); time.sleep(99)")) as wrapper:
        pid = wrapper.process.pid
        keeper = int(open(f"/proc/{pid}/task/{pid}/children").read())

        def orphan_states():
            children = open(f"/proc/{keeper}/task/{keeper}/children").read().split()
            return [open(f"/proc/{child}/stat").read().split()[2] for child in children[1:]]

        # On a busy machine, the keeper is late by itself.
        os.kill(keeper, signal.SIGSTOP)
        try:
            os.kill(*wrapper.threads(), signal.SIGUSR2)
            eventually(lambda: orphan_states() == ["Z"])
            grant = expect_grant("map")
        finally:
            os.kill(keeper, signal.SIGCONT)
        with open("map", "r+") as ours:
            take_ofd_lock(ours)
            time.sleep(0.3)
            assert extend(grant, hold_ms=90_000)["type"] == "granted"
            assert release(grant) == "released"
