#!/usr/bin/env python3
"""More time and more files for a pause, under the same id."""
from concurrent.futures import ThreadPoolExecutor

from harness import *

IDLE = shell("touch map routes zones ready; sleep 99 | sleep 99")
LOCKS_MAP = shell("flock map sh -c 'touch routes zones ready; sleep 99'")


def only_entry():
    [entry] = status()["granted"]
    return entry


def expect_pause(grant, files, hold_ms):
    entry = only_entry()
    assert (entry["id"], entry["files"]) == (grant["id"], files), entry
    assert hold_ms - 10_000 < entry["remaining_ms"] <= hold_ms, entry


@case
def an_invalid_call_leaves_the_pause_as_it_was():
    with Wrapper(IDLE):
        grant = pause("map")
        for options in [{}, dict(files=[]), dict(hold_ms=90_000, wait_ms=0)]:
            assert extend(grant, **options)["type"] == "invalid"
            expect_pause(grant, needs("map"), 60_000)


@case
def a_file_that_is_in_the_way_gets_the_whole_call_refused_and_the_pause_lives_on():
    os.symlink("loop", "loop")
    with Wrapper(LOCKS_MAP) as wrapper:
        grant = pause("routes")
        for name, cause in [("map", "lock"), ("loop", "unknown_file")]:
            reply = extend(grant, hold_ms=90_000, files=needs("zones", name))
            assert reply["reason"] == "paused_for_others"
            assert [wait["cause"]["type"] for wait in reply["waits"]] == [cause]
            assert release(pause("zones")) == "released"  # This check would revoke a blocked pause.
            expect_pause(grant, needs("routes"), 60_000)
            assert wrapper.is_frozen()


@case
def a_file_that_the_job_is_reading_does_not_become_exclusive():
    with Wrapper(shell("flock -s map sh -c 'touch ready; sleep 99'")):
        grant = pause("map", mode="shared")
        assert extend(grant, files=needs("map"))["type"] == "refused"
        expect_pause(grant, needs("map", mode="shared"), 60_000)


@case
def an_extension_is_carried_out_though_its_caller_hangs_up():
    with Wrapper(IDLE) as wrapper:
        grant = pause("map")
        wrapper.process.send_signal(signal.SIGSTOP)  # It then finds each call with its hang-up.
        send(type="extend", id=grant["id"], hold_ms=90_000).close()
        listener = send(type="extend", id=grant["id"], files=needs("routes"))
        listener.shutdown(socket.SHUT_WR)
        wrapper.process.send_signal(signal.SIGCONT)
        assert receive(listener)["id"] == grant["id"]
        expect_pause(grant, needs("map", "routes"), 90_000)


@case
def callers_that_extend_at_once_each_get_their_own_answer():
    with Wrapper(LOCKS_MAP) as wrapper:
        grant = pause("routes")
        names = [str(number) if number % 3 else "map" for number in range(300)]
        callers = [send(type="extend", id=grant["id"], files=needs(name)) for name in names]
        for name, caller in zip(names, callers):
            assert receive(caller)["type"] == ("refused" if name == "map" else "granted")
        assert only_entry()["files"] == needs("routes", *[name for name in names if name != "map"])
        assert release(grant) == "released" and wrapper.is_running()


@case
def extensions_that_race_a_release_do_not_bring_the_pause_back():
    def keep_extending(grant):
        while (reply := extend(grant, hold_ms=60_000))["type"] == "granted":
            pass
        return reply["type"]

    with ThreadPoolExecutor(3) as pool, Wrapper(IDLE) as wrapper:
        for turn in range(10):
            grant = pause("map")
            endings = pool.map(keep_extending, [grant] * 3, timeout=30)
            time.sleep(turn * 0.005)
            assert release(grant) == "released"
            assert list(endings) == ["not_held"] * 3
            assert status()["granted"] == [] and wrapper.is_running()
