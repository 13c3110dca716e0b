#!/usr/bin/env python3
"""What becomes of the job when the wrapper is signaled, killed or held up."""
import resource
from concurrent.futures import ThreadPoolExecutor

from harness import *

JOB_WITH_DAEMON = shell("(setsid sleep 99 &); trap 'exit 5' TERM; sleep 99 & touch ready; wait")


@case
def sigterm_reaches_the_whole_job():
    with Wrapper(JOB_WITH_DAEMON) as wrapper:
        status()
        wrapper.process.terminate()
        assert wrapper.process.wait(30) == 5
        assert not wrapper.threads()


@case
def sigterm_waits_for_the_pause_to_end():
    with Wrapper(JOB_WITH_DAEMON) as wrapper:
        grant = pause("map")
        wrapper.process.terminate()
        eventually(lambda: "when its pauses end" in open("log").read())
        assert wrapper.is_frozen()
        assert release(grant) == "released"
        assert wrapper.process.wait(30) == 5


@case
def sigint_and_sigquit_wait_for_the_pause_to_end():
    job = "trap 'exit 5' INT; trap 'exit 6' QUIT; touch ready; while :; do sleep 0.1; done"
    exit_codes = {signal.SIGINT: 5, signal.SIGQUIT: 6}
    for kind in exit_codes:
        signal.signal(kind, signal.SIG_DFL)  # A script that's run in the background ignores both.
    for kind, exit_code in exit_codes.items():
        with fresh_folder(), Wrapper(shell(job)) as wrapper:
            make_files("map", "routes")
            grant = pause("map")
            wrapper.process.send_signal(kind)
            time.sleep(0.5)
            assert command("status")[1].startswith("paused")
            assert release(grant) == "released"
            assert wrapper.process.wait(30) == exit_code


@case
def ctrl_z_does_not_keep_a_pause_from_expiring():
    with Wrapper(JOB_WITH_DAEMON) as wrapper:
        assert pause("map", hold_ms=300)["type"] == "granted"
        wrapper.process.send_signal(signal.SIGTSTP)
        eventually(wrapper.is_running)


@case
def a_killed_wrapper_leaves_nothing_frozen():
    with Wrapper(shell("(setsid flock map sh -c 'touch ready; sleep 99' &); sleep 99")) as wrapper:
        assert pause("routes")["type"] == "granted"
        wrapper.process.kill()
        eventually(lambda: not wrapper.threads() and can_flock("map"))


@case
def a_killed_wrapper_hangs_up_on_its_callers_and_its_ids_mean_nothing_to_the_next():
    make_files("map", "routes")
    job = shell("flock map sh -c 'touch ready; sleep 99'")
    with ThreadPoolExecutor() as pool, Wrapper(job) as wrapper:
        old = pause("routes")
        caller = pool.submit(command, "pause", "--wait", "30s", "map")
        eventually(lambda: status()["waiting"])
        wrapper.process.kill()
        code, output, errors = caller.result()
        assert (code, output) == (3, "") and "the wrapper hung up" in errors, errors
        assert command("status")[0] == 3

    os.remove("ready")
    with Wrapper(job) as wrapper:
        new = pause("routes")
        assert command("release", str(old["id"]))[0] == 1
        assert wrapper.is_frozen() and release(new) == "released"


@case
def a_killed_keeper_leaves_nothing_frozen():
    with Wrapper(shell("setsid sh -c 'touch ready; exec sleep 2'; true")) as wrapper:
        assert pause("map")["type"] == "granted"
        pid = wrapper.process.pid
        os.kill(int(open(f"/proc/{pid}/task/{pid}/children").read()), signal.SIGKILL)
        eventually(lambda: not wrapper.threads())


@case
def a_full_log_does_not_keep_a_pause_from_expiring():
    job = "os.write(2, b'x' * fcntl.fcntl(2, fcntl.F_GETPIPE_SZ)); ready(); time.sleep(99)"
    with Wrapper(python(job), stderr=subprocess.PIPE) as wrapper:
        assert pause("map", hold_ms=50)["type"] == "granted"
        eventually(wrapper.is_running)


@case
def a_thaw_that_finds_no_free_descriptor_is_tried_again():
    with Wrapper(JOB_WITH_DAEMON) as wrapper:
        grant, caller = pause("map"), connect()
        status()  # The wrapper has now accepted the caller too.
        limits = resource.prlimit(wrapper.process.pid, resource.RLIMIT_NOFILE)
        resource.prlimit(wrapper.process.pid, resource.RLIMIT_NOFILE, (3, limits[1]))
        write(caller, type="release", id=grant["id"])
        eventually(lambda: "can't continue" in open("log").read())
        resource.prlimit(wrapper.process.pid, resource.RLIMIT_NOFILE, limits)
        eventually(wrapper.is_running)
