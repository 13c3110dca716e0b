#!/usr/bin/env python3
"""Locks on descriptors that the job was given, of which lockpause's own processes keep copies."""
from harness import *


def expect_refusal(kind, **options):
    reply = pause("map", wait_ms=200, **options)
    assert reply.get("reason") == "timed_out", reply
    [wait] = reply["waits"]
    assert (wait["cause"]["path"], wait["cause"]["kind"]) == (os.path.abspath("map"), kind), reply
    return wait["detail"]


@case
def a_lock_that_the_job_took_before_closing_its_copy_is_in_the_way():
    job = shell("flock 9; exec 9>&-; touch ready; sleep 99")
    with Wrapper(job, redirection="9>>map") as wrapper:
        assert expect_refusal("flock").endswith(f" (pid {wrapper.process.pid})")
        assert not can_flock("map")
        assert release(pause("routes")) == "released"


@case
def a_planners_lock_on_a_descriptor_that_the_job_has_closed_costs_it_nothing():
    for take_lock in [take_flock_by_a_child, take_ofd_lock]:
        with open("map", "w") as ours:
            job = python(f"os.close({ours.fileno()}); ready(); time.sleep(99)")
            with Wrapper(job, pass_fds=[ours.fileno()]):
                grant = pause("map")
                take_lock(ours)
                assert extend(grant, hold_ms=120_000)["type"] == "granted"
                assert release(pause("routes")) == release(grant) == "released"
        os.chdir(tempfile.mkdtemp(dir="."))
