#!/usr/bin/env python3
"""More callers than the wrapper has connections for."""
import contextlib

from harness import *

JOB = shell("flock map sh -c 'touch ready; until [ -e go ]; do sleep 0.01; done'; sleep 99")


@contextlib.contextmanager
def paused_with_map_locked(max_descriptors):
    """Gives a pause on `routes`. The job unlocks `map` as soon as that's released."""
    with Wrapper(JOB, max_descriptors=max_descriptors):
        grant = pause("routes")
        open("go", "w").close()
        yield grant


def promptly(call, *arguments):
    started = time.monotonic()
    reply = call(*arguments)
    elapsed = time.monotonic() - started
    assert elapsed < 1, f"{call.__name__} took {elapsed:.1f} s"
    return reply


@case
def a_crowd_that_fits_in_the_room_is_granted_after_a_release():
    with paused_with_map_locked(1024) as grant:
        callers = [ask("map", wait_ms=5000) for _ in range(450)]
        assert len(promptly(status)["waiting"]) == 450
        assert promptly(release, grant) == "released"
        assert all(receive(caller)["type"] == "granted" for caller in callers)


@case
def a_larger_crowd_holds_up_neither_a_status_call_nor_a_release():
    with paused_with_map_locked(1024) as grant:
        callers = [ask("map", wait_ms=5000) for _ in range(600)]
        assert len(promptly(status)["granted"]) == 1
        assert promptly(release, grant) == "released"
        replies = [receive(caller) for caller in callers]
        assert [reply.get("reason") for reply in replies] == [None] * 461 + ["too_many_waiting"] * 139
        for reply in replies:
            assert [wait["cause"]["kind"] for wait in reply["waits"]] == ["flock"], reply


@case
def a_crowd_with_nothing_in_its_way_is_all_granted():
    with paused_with_map_locked(1024) as grant:
        callers = [ask("routes", wait_ms=5000) for _ in range(600)]
        assert promptly(release, grant) == "released"
        assert all(receive(caller)["type"] == "granted" for caller in callers)
