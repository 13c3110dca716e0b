#!/usr/bin/env python3
"""Overlapping requests, over the socket."""
from concurrent.futures import ThreadPoolExecutor

from harness import *


@case
def a_pause_lasts_until_every_grant_has_ended():
    with Wrapper(shell("touch ready; sleep 99 | sleep 99")) as wrapper:
        long, brief = pause("map"), pause("map", hold_ms=50)
        eventually(lambda: len(status()["granted"]) == 1)
        assert release(brief) == "not_held"
        assert wrapper.is_frozen()
        assert release(long) == "released"
        assert wrapper.is_running()

        assert pause("map", hold_ms=50)["type"] == "granted"
        eventually(wrapper.is_running)


@case
def a_conflict_with_the_frozen_job_waits_or_is_refused():
    job = f"flock map sh -c '{WAIT_FOR_GO}'; sleep 99"
    with Wrapper(shell(job)) as wrapper:
        first, patient = pause("routes"), ask("map")
        go()
        assert pause("map", wait_ms=300)["reason"] == "paused_for_others"
        assert wrapper.is_frozen() and not can_flock("map")

        release(first)
        grant = receive(patient)
        assert wrapper.is_frozen() and can_flock("map")
        assert grant["waits"][0]["cause"]["path"] == os.path.abspath("map")
        assert 0 < grant["waits"][0]["waited_ms"] <= grant["waited_ms"]


@case
def many_callers_at_once_never_find_their_file_locked():
    job = """
        for file in 0 1 2; do
          while :; do flock $file sleep 0.004; (setsid sleep 0.01 &); sleep 0.002; done &
        done
        touch ready"""

    def plan_routes(caller):
        for _ in range(20):
            grant = pause(str(caller % 3))
            assert wrapper.is_frozen() and can_flock(str(caller % 3)), grant
            assert release(grant) == "released"
            time.sleep(0.02)

    with Wrapper(shell(job)) as wrapper, ThreadPoolExecutor(3) as pool:
        list(pool.map(plan_routes, range(3)))


@case
def careless_callers_hold_nobody_up():
    with Wrapper(shell("flock map sh -c 'touch ready; sleep 99'")) as wrapper:
        slow, leaver = connect(), ask("map")
        slow.sendall(b'{"type":')
        eventually(lambda: status()["waiting"])
        leaver.close()
        eventually(lambda: not status()["waiting"])
        assert wrapper.is_running()

        assert receive(send(type="dance"))["type"] == "invalid"
        endless = connect()
        endless.sendall(b" " * ((16 << 20) + 1))
        assert receive(endless) == {"type": "invalid", "message": "the call is too long"}
        slow.sendall(b'"status"}\n')
        slow.shutdown(socket.SHUT_WR)
        assert receive(slow)["type"] == "status"


@case
def a_caller_that_hangs_up_during_its_check_leaves_no_pause():
    # A process in posix_spawn can't stop until its child has opened the pipe, so the check waits.
    job = """
        os.mkfifo('gate'); ready()
        os.posix_spawnp('true', ['true'], os.environ,
                        file_actions=[(os.POSIX_SPAWN_OPEN, 0, 'gate', os.O_RDONLY, 0)])
        time.sleep(99)"""

    def has_stop_pending(pid):
        [mask] = [line.split()[1] for line in open(f"/proc/{pid}/status") if "ShdPnd" in line]
        return int(mask, 16) >> (signal.SIGSTOP - 1) & 1

    with Wrapper(python(job)) as wrapper:
        eventually(lambda: len(wrapper.threads()) == 2)
        pids, leaver = list(wrapper.threads()), ask("map")
        eventually(lambda: any(has_stop_pending(pid) for pid in pids))
        leaver.close()
        open("gate", "w").close()
        assert status()["granted"] == []
        assert wrapper.is_running()


@case
def a_crowd_of_callers_leaves_descriptors_for_checks_and_thaws():
    with Wrapper(shell("touch ready; sleep 99"), max_descriptors=64) as wrapper:
        caller, crowd = connect(), [connect() for _ in range(100)]
        time.sleep(0.2)
        files = [{"path": os.path.abspath("map")}]
        write(caller, type="pause", files=files, wait_ms=5000, hold_ms=300)
        with caller.makefile() as reader:
            assert json.loads(reader.readline())["type"] == "granted"
        eventually(wrapper.is_running)

        for idler in crowd[:-1]:
            idler.close()
        write(crowd[-1], type="status")
        assert receive(crowd[-1])["granted"] == []


@case
def the_end_of_the_job_answers_whoever_is_waiting():
    job = "exec 9>map; flock 9; touch ready; sleep 99"
    with Wrapper(shell(job)) as wrapper:
        assert pause("routes")["type"] == "granted"
        waiting = ask("map")
        eventually(lambda: status()["waiting"])
        os.killpg(os.getpgid(min(wrapper.threads())), signal.SIGKILL)
        assert receive(waiting)["reason"] == "job_ended"
        assert wrapper.process.wait(30) == 137


@lone_case
def a_long_slice_spaces_the_checks_out():
    make_files("map", "routes")
    with Wrapper(shell("flock map sh -c 'touch ready; sleep 0.5'; sleep 99"), "--slice", "2s"):
        started = time.monotonic()
        code, _, errors = command("pause", "--wait", "10s", "map")
        assert code == 0 and 1 <= time.monotonic() - started < 4, errors
        assert "/map: exclusive flock held by" in errors, errors


@lone_case
def a_file_that_is_created_and_locked_during_the_wait_is_in_the_way():
    make_files("map", "routes")
    job = """
        exec 8<routes; flock 8; touch ready; sleep 0.5
        exec 9>zones; flock 9; exec 8<&-; sleep 99"""
    with Wrapper(shell(job)):
        code, output, errors = command("pause", "--wait", "2s", "routes", "zones")
        assert (code, output) == (1, "") and "zones doesn't exist" in errors, errors
        for name in ["routes", "zones"]:
            assert f"/{name}: exclusive flock held by" in errors, errors


@lone_case
def a_locked_file_that_is_replaced_during_the_wait_is_no_longer_in_the_way():
    make_files("map", "routes")
    job = shell("flock map sh -c 'touch ready; sleep 99'")
    with ThreadPoolExecutor() as pool, Wrapper(job):
        caller = pool.submit(command, "pause", "--wait", "10s", "map")
        eventually(lambda: status()["waiting"])
        time.sleep(0.2)
        assert not caller.done()
        os.rename("routes", "map")
        code, _, errors = caller.result(timeout=1)
        assert code == 0 and "/map: exclusive flock held by" in errors, errors
