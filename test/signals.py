#!/usr/bin/env python3
"""What becomes of the job when the wrapper is signaled, killed or held up."""
import resource

from harness import *

JOB_WITH_DAEMON = shell("(setsid sleep 99 &); trap 'exit 5' TERM; sleep 99 & touch ready; wait")


@case
def sigterm_reaches_the_whole_job():
    with Wrapper(JOB_WITH_DAEMON) as wrapper:
        status()
        wrapper.process.terminate()
        assert wrapper.process.wait(30) == 5
        assert not wrapper.threads()


@case
def sigterm_waits_for_the_pause_to_end():
    with Wrapper(JOB_WITH_DAEMON) as wrapper:
        grant = pause("map")
        wrapper.process.terminate()
        eventually(lambda: "when its pauses end" in open("log").read())
        assert wrapper.is_frozen()
        assert release(grant) == "released"
        assert wrapper.process.wait(30) == 5


@case
def ctrl_z_does_not_keep_a_pause_from_expiring():
    with Wrapper(JOB_WITH_DAEMON) as wrapper:
        assert pause("map", hold_ms=300)["type"] == "granted"
        wrapper.process.send_signal(signal.SIGTSTP)
        eventually(wrapper.is_running)


@case
def a_killed_wrapper_leaves_nothing_frozen():
    with Wrapper(shell("(setsid flock map sh -c 'touch ready; sleep 99' &); sleep 99")) as wrapper:
        assert pause("routes")["type"] == "granted"
        wrapper.process.kill()
        eventually(lambda: not wrapper.threads() and can_flock("map"))


@case
def a_killed_keeper_leaves_nothing_frozen():
    with Wrapper(shell("setsid sh -c 'touch ready; exec sleep 2'; true")) as wrapper:
        assert pause("map")["type"] == "granted"
        pid = wrapper.process.pid
        os.kill(int(open(f"/proc/{pid}/task/{pid}/children").read()), signal.SIGKILL)
        eventually(lambda: not wrapper.threads())


@case
def a_full_log_does_not_keep_a_pause_from_expiring():
    job = "os.write(2, b'x' * fcntl.fcntl(2, fcntl.F_GETPIPE_SZ)); ready(); time.sleep(99)"
    with Wrapper(python(job), stderr=subprocess.PIPE) as wrapper:
        assert pause("map", hold_ms=50)["type"] == "granted"
        eventually(wrapper.is_running)


@case
def a_thaw_that_finds_no_free_descriptor_is_tried_again():
    with Wrapper(JOB_WITH_DAEMON) as wrapper:
        grant, caller = pause("map"), connect()
        status()  # The wrapper has now accepted the caller too.
        limits = resource.prlimit(wrapper.process.pid, resource.RLIMIT_NOFILE)
        resource.prlimit(wrapper.process.pid, resource.RLIMIT_NOFILE, (3, limits[1]))
        write(caller, type="release", id=grant["id"])
        eventually(lambda: "can't continue" in open("log").read())
        resource.prlimit(wrapper.process.pid, resource.RLIMIT_NOFILE, limits)
        eventually(wrapper.is_running)
