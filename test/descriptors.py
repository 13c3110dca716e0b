#!/usr/bin/env python3
"""Locks on descriptors that the job was given, of which lockpause's own processes keep copies."""
import itertools

from harness import *


@case
def a_lock_that_the_job_took_before_closing_its_copy_is_in_the_way():
    job = shell("flock 9; exec 9>&-; touch ready; sleep 99")
    with Wrapper(job, redirection="9>>map") as wrapper:
        expect_refusal("timed_out", "flock", "exclusive", wrapper.process.pid)
        assert not can_flock("map")
        assert release(pause("routes")) == "released"


@case
def a_planners_lock_on_a_descriptor_that_the_job_has_closed_costs_it_nothing():
    for take_lock in [take_flock_by_a_child, take_ofd_lock]:
        with fresh_folder(), open("map", "w") as ours:
            job = python(f"os.close({ours.fileno()}); ready(); time.sleep(99)")
            with Wrapper(job, pass_fds=[ours.fileno()]):
                grant = pause("map")
                take_lock(ours)
                assert extend(grant, hold_ms=120_000)["type"] == "granted"
                assert release(pause("routes")) == release(grant) == "released"


@case
def a_lock_that_an_outsider_took_and_still_has_open_is_ignored():
    with open("map", "w") as ours:
        job = python(f"os.close({ours.fileno()}); ready(); time.sleep(99)")
        with Wrapper(job, pass_fds=[ours.fileno()]) as wrapper:
            fcntl.flock(ours, fcntl.LOCK_EX)
            assert release(pause("map", wait_ms=0)) == "released"
            ours.close()
            expect_refusal("timed_out", "flock", "exclusive", wrapper.process.pid)


@case
def a_planners_ofd_lock_is_not_taken_for_an_outsiders_that_it_waited_for():
    with open("map", "w") as ours, open("map", "w") as theirs:
        job = python(f"os.close({ours.fileno()}); ready(); time.sleep(99)")
        with Wrapper(job, pass_fds=[ours.fileno()]):
            take_ofd_lock(theirs)
            grant = pause("map")
            theirs.close()
            take_ofd_lock(ours)
            assert extend(grant, hold_ms=120_000)["type"] == "granted"


def can_lock_in_every_way(path):
    try:
        with open(os.open(path, os.O_RDWR | os.O_NONBLOCK), "w") as file:
            fcntl.flock(file, fcntl.LOCK_EX | fcntl.LOCK_NB)
            fcntl.lockf(file, fcntl.LOCK_EX | fcntl.LOCK_NB)
            return True
    except BlockingIOError:
        return False


@case
def a_pause_is_granted_just_if_the_file_is_free_whatever_the_job_did_with_its_descriptor():
    actions = [
        "take_flock(fd)",
        "fcntl.flock(fd, fcntl.LOCK_SH)",
        "take_flock(fd); fcntl.flock(fd, fcntl.LOCK_UN)",
        "take_posix_lock(fd)",
        "take_ofd_lock(fd)",
        "take_lease(fd)",
    ]
    for fd, action, is_by_a_child in itertools.product([0, 1, 2, 9], actions, [False, True]):
        source = f"""
            fd = {fd}; signal.signal(signal.SIGIO, signal.SIG_IGN)
            if not {is_by_a_child}: {action}
            elif os.fork() == 0: {action}; os._exit(0)
            else: os.wait()
            os.close(fd); ready(); time.sleep(99)"""
        with fresh_folder(), Wrapper(python(source), redirection=f"{fd}<>map"):
            reply = pause("map", wait_ms=0)
            assert (reply["type"] == "granted") == can_lock_in_every_way("map"), (source, reply)
