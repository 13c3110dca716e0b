#!/usr/bin/env python3
"""More time and more files for a pause, under the same id."""
from concurrent.futures import ThreadPoolExecutor

from harness import *

IDLE = shell("touch map routes zones ready; sleep 99 | sleep 99")
LOCKS_MAP = shell("flock map sh -c 'touch routes zones ready; sleep 99'")


def only_entry():
    [entry] = status()["granted"]
    return entry


def expect_pause(grant, files, hold_ms):
    entry = only_entry()
    assert (entry["id"], entry["files"]) == (grant["id"], files), entry
    assert hold_ms - 10_000 < entry["remaining_ms"] <= hold_ms, entry


def pause_id(*arguments):
    code, output, errors = command("pause", *arguments)
    assert code == 0, errors
    return output.strip()


def expect_extended(id, *arguments):
    code, output, errors = command("extend", id, *arguments)
    assert (code, output) == (0, f"{id}\n") and errors.startswith("granted after "), errors


def listed_files():
    [_, entry] = command("status")[1].splitlines()
    return entry.split(" left: ")[1].replace(os.getcwd() + "/", "")


@case
def a_longer_hold_counts_from_now():
    with Wrapper(IDLE) as wrapper:
        id = pause_id("--hold", "1s", "map")
        expect_extended(id, "--hold", "3s")
        time.sleep(2)
        assert wrapper.is_frozen()
        time.sleep(2)
        assert wrapper.is_running() and command("release", id)[0] == 1


@case
def a_shorter_hold_changes_nothing():
    with Wrapper(IDLE) as wrapper:
        expect_extended(pause_id("--hold", "60s", "map"), "--hold", "100ms")
        time.sleep(0.5)
        assert wrapper.is_frozen() and only_entry()["remaining_ms"] > 50_000


@case
def files_are_added_in_order_and_one_release_ends_the_pause():
    with Wrapper(IDLE) as wrapper:
        id = pause_id("--hold", "10s", "map")
        expect_extended(id, "routes", "--shared", "zones")
        assert only_entry()["id"] == int(id) and only_entry()["remaining_ms"] <= 10_000
        assert listed_files() == "map, routes, zones (shared)"
        assert command("release", id)[0] == 0 and wrapper.is_running()
        assert command("release", id)[0] == 1


@case
def a_file_becomes_exclusive_in_its_place_and_stays_so():
    with Wrapper(IDLE):
        id = pause_id("--shared", "map", "--shared", "routes")
        for arguments in [["map"], ["--shared", "map"]]:
            expect_extended(id, *arguments)
            assert listed_files() == "map, routes (shared)"


@case
def an_id_that_has_expired_been_released_or_never_been_given_is_not_held():
    with Wrapper(IDLE) as wrapper:
        expired, released = pause_id("--hold", "100ms", "map"), pause_id("map")
        assert command("release", released)[0] == 0
        time.sleep(0.5)
        for id in [expired, released, "0"]:
            assert command("extend", id, "--hold", "60s") == command("release", id)
            code, output, _ = command("extend", id, "--hold", "60s", "--json")
            assert (code, output) == (1, '{"type":"not_held"}\n') and wrapper.is_running()


@case
def a_waiting_request_is_not_held_and_goes_on_waiting():
    with Wrapper(LOCKS_MAP):
        caller = ask("map", wait_ms=2000)
        [entry] = status()["waiting"]
        code, output, _ = command("extend", str(entry["id"]), "--hold", "60s", "--json")
        assert (code, output) == (1, '{"type":"not_held"}\n')
        reply = receive(caller)
        assert reply["reason"] == "timed_out" and reply["waited_ms"] >= 2000


@case
def another_callers_pause_is_not_extended():
    with Wrapper(IDLE) as wrapper:
        _, mine = [pause_id("--hold", "1s", "map") for _ in range(2)]
        expect_extended(mine, "--hold", "60s")
        time.sleep(2)
        assert only_entry()["id"] == int(mine) and wrapper.is_frozen()


@case
def the_command_reports_a_lock_and_warns_of_a_missing_file():
    with Wrapper(LOCKS_MAP):
        id = pause_id("routes")
        code, output, errors = command("extend", id, "map")
        assert (code, output) == (1, "") and "/map: exclusive flock held by" in errors, errors
        code, output, errors = command("extend", id, "--shared", "typo")
        assert (code, output) == (0, f"{id}\n") and "doesn't exist" in errors, errors


@case
def an_extension_whose_id_cannot_be_printed_is_kept():
    with Wrapper(IDLE), open("/dev/full", "w") as full:
        grant = pause("map")
        words = [PROGRAM, "extend", "-s", "job.sock", str(grant["id"]), "--hold", "90s"]
        done = subprocess.run(words, stdout=full, stderr=subprocess.PIPE, timeout=60)
        assert done.returncode == 3, done
        expect_pause(grant, needs("map"), 90_000)


@case
def an_invalid_call_leaves_the_pause_as_it_was():
    with Wrapper(IDLE):
        grant = pause("map")
        for mistake in ["", "--hold 0s", "--wait 1s routes", "--gather 1s routes"]:
            assert command("extend", str(grant["id"]), *mistake.split())[0] == 2
            expect_pause(grant, needs("map"), 60_000)
        for options in [{}, dict(files=[]), dict(hold_ms=90_000, wait_ms=0)]:
            assert extend(grant, **options)["type"] == "invalid"
            expect_pause(grant, needs("map"), 60_000)


@case
def a_file_that_is_in_the_way_gets_the_whole_call_refused_and_the_pause_lives_on():
    os.symlink("loop", "loop")
    with Wrapper(LOCKS_MAP) as wrapper:
        grant = pause("routes")
        for name, cause in [("map", "lock"), ("loop", "unknown_file")]:
            reply = extend(grant, hold_ms=90_000, files=needs("zones", name))
            assert reply["reason"] == "paused_for_others"
            assert [wait["cause"]["type"] for wait in reply["waits"]] == [cause]
            assert release(pause("zones")) == "released"  # This check would revoke a blocked pause.
            expect_pause(grant, needs("routes"), 60_000)
            assert wrapper.is_frozen()


@case
def a_file_that_the_job_is_reading_does_not_become_exclusive():
    with Wrapper(shell("flock -s map sh -c 'touch ready; sleep 99'")):
        grant = pause("map", mode="shared")
        assert extend(grant, files=needs("map"))["type"] == "refused"
        expect_pause(grant, needs("map", mode="shared"), 60_000)


@case
def an_extension_is_carried_out_though_its_caller_hangs_up():
    with Wrapper(IDLE) as wrapper:
        grant = pause("map")
        wrapper.process.send_signal(signal.SIGSTOP)  # It then finds each call with its hang-up.
        send(type="extend", id=grant["id"], hold_ms=90_000).close()
        listener = send(type="extend", id=grant["id"], files=needs("routes"))
        listener.shutdown(socket.SHUT_WR)
        wrapper.process.send_signal(signal.SIGCONT)
        assert receive(listener)["id"] == grant["id"]
        expect_pause(grant, needs("map", "routes"), 90_000)


@case
def callers_that_extend_at_once_each_get_their_own_answer():
    with Wrapper(LOCKS_MAP) as wrapper:
        grant = pause("routes")
        names = [str(number) if number % 3 else "map" for number in range(300)]
        callers = [send(type="extend", id=grant["id"], files=needs(name)) for name in names]
        for name, caller in zip(names, callers):
            assert receive(caller)["type"] == ("refused" if name == "map" else "granted")
        assert only_entry()["files"] == needs("routes", *[name for name in names if name != "map"])
        assert release(grant) == "released" and wrapper.is_running()


@case
def extensions_that_race_a_release_do_not_bring_the_pause_back():
    def keep_extending(grant):
        while (reply := extend(grant, hold_ms=60_000))["type"] == "granted":
            pass
        return reply["type"]

    with ThreadPoolExecutor(3) as pool, Wrapper(IDLE) as wrapper:
        for turn in range(10):
            grant = pause("map")
            endings = pool.map(keep_extending, [grant] * 3, timeout=30)
            time.sleep(turn * 0.005)
            assert release(grant) == "released"
            assert list(endings) == ["not_held"] * 3
            assert status()["granted"] == [] and wrapper.is_running()
