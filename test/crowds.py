#!/usr/bin/env python3
"""More callers than the wrapper has connections for."""
import contextlib
import math
import random
import resource

from harness import *

JOB = shell(f"flock map sh -c '{WAIT_FOR_GO}'; sleep 99")


@contextlib.contextmanager
def paused_with_map_locked(max_descriptors):
    """Gives a pause on `routes`. The job unlocks `map` as soon as that's released."""
    with Wrapper(JOB, max_descriptors=max_descriptors):
        grant = pause("routes")
        go()
        yield grant


def promptly(call, *arguments):
    started = time.monotonic()
    reply = call(*arguments)
    elapsed = time.monotonic() - started
    assert elapsed < 1, f"{call.__name__} took {elapsed:.1f} s"
    return reply


@case
def a_crowd_that_fits_in_the_room_is_granted_after_a_release():
    with paused_with_map_locked(1024) as grant:
        callers = [ask("map", wait_ms=5000) for _ in range(450)]
        assert len(promptly(status)["waiting"]) == 450
        assert promptly(release, grant) == "released"
        assert all(receive(caller)["type"] == "granted" for caller in callers)


@case
def a_larger_crowd_holds_up_neither_a_status_call_nor_a_release():
    with paused_with_map_locked(1024) as grant:
        callers = [ask("map", wait_ms=5000) for _ in range(600)]
        assert len(promptly(status)["granted"]) == 1
        assert promptly(release, grant) == "released"
        replies = [receive(caller) for caller in callers]
        reasons = [reply.get("reason") for reply in replies]
        assert reasons == [None] * 461 + ["too_many_waiting"] * 139
        for reply in replies:
            assert [wait["cause"]["kind"] for wait in reply["waits"]] == ["flock"], reply


@case
def a_crowd_with_nothing_in_its_way_is_all_granted():
    with paused_with_map_locked(1024) as grant:
        callers = [ask("routes", wait_ms=5000) for _ in range(600)]
        assert promptly(release, grant) == "released"
        assert all(receive(caller)["type"] == "granted" for caller in callers)


@case
def no_crowd_holds_up_a_call_or_costs_a_waiting_request_its_place():
    for max_descriptors, room in [(64, 29), (101, 45), (256, 116)]:
        draw, waiting, answered = random.Random(room), [], []
        actions = draw.choices(["map", "routes", "leave", "status"], [40, 8, 1, 1], k=room * 4)
        with fresh_folder(), paused_with_map_locked(max_descriptors) as grant:
            # Nobody reads a reply until the end, or closes the connection that it came on.
            for action in actions:
                if action == "map" and len(waiting) < room:
                    waiting.append(ask("map"))
                elif action == "map":
                    answered.append((ask("map"), "too_many_waiting"))
                elif action == "routes":
                    answered.append((ask("routes", hold_ms=1), None))
                else:
                    eventually(lambda: len(promptly(status)["waiting"]) == len(waiting))
                    if action == "leave" and waiting:
                        waiting.pop(draw.randrange(len(waiting))).close()
                        eventually(lambda: len(promptly(status)["waiting"]) == len(waiting))

            eventually(lambda: len(promptly(status)["waiting"]) == room)
            assert promptly(release, grant) == "released"
            for caller, reason in answered + [(caller, None) for caller in waiting]:
                assert receive(caller).get("reason") == reason


@case
def the_pause_command_says_that_the_room_is_full():
    with paused_with_map_locked(64):
        callers = [ask("map") for _ in range(29)]
        code, output, errors = command("pause", "map")
        assert (code, output) == (1, "")
        assert "too many requests are already waiting" in errors and "exclusive flock" in errors
        assert pause("map", wait_ms=0)["reason"] == "paused_for_others"
        assert len(status()["waiting"]) == len(callers)
        assert [total["requests"] for total in status()["totals"]] == [2]


@case
def the_largest_room_and_a_full_queue_behind_it_hold_up_no_call():
    max_descriptors = min(resource.getrlimit(resource.RLIMIT_NOFILE)[1], 20_000)
    resource.setrlimit(resource.RLIMIT_NOFILE, (max_descriptors, max_descriptors))
    with paused_with_map_locked(max_descriptors) as grant:
        for _ in range(100):
            send(type="status").close()  # However a connection ends, it's counted just once.
        callers = [ask("map") for _ in range(max_descriptors * 3 // 4)]
        promptly(status)
        assert promptly(release, grant) == "released"
        reasons = [receive(caller).get("reason") for caller in callers]
        room = math.ceil(max_descriptors // 2 * 9 / 10)
        assert reasons.count(None) == room
        assert reasons.count("too_many_waiting") == len(callers) - room
