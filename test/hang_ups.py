#!/usr/bin/env python3
"""Jobs with sessions and process groups of their own, which Linux hangs up on if a group is
orphaned while one of its members is stopped."""
import random

from harness import *

WORKER = 'trap "echo >>hup; exit" HUP; sleep 0.3; echo >>done'
STEP = 'timeout 10 sh -c "(sh worker &); sleep 0.02"'


def expect_every_worker_to_finish(ask_once, step=STEP, prefix=()):
    with open("worker", "w") as worker:
        worker.write(WORKER)
    batch = f"touch ready; for i in $(seq 200); do {step}; done; touch end; sleep 99"
    with Wrapper([*prefix, "setsid", "-w", *shell(batch)]):
        while not os.path.exists("end"):
            ask_once()
            time.sleep(random.uniform(0.01, 0.09))
        eventually(lambda: os.path.exists("hup") or os.path.getsize("done") == 200)
        assert not os.path.exists("hup")


def pause_and_release():
    assert release(pause("map")) == "released"


@case
def plain_pauses_lose_no_worker():
    expect_every_worker_to_finish(pause_and_release)


@case
def refused_requests_lose_no_worker():
    def be_refused():
        assert pause("routes", wait_ms=20)["reason"] == "timed_out"

    expect_every_worker_to_finish(be_refused, prefix=["flock", "routes"])


@case
def gathering_loses_no_worker_that_a_holder_has_left_in_its_group():
    holder = "( (sleep 1; touch done) & ); exec 9>map; flock 9; touch ready; exec sleep 0.4"
    with Wrapper(["setsid", "-w", *shell(f"set -m; sh -c '{holder}' & sleep 3")]):
        assert command("pause", "--gather", "3s", "--wait", "3s", "--hold", "50ms", "map")[0] == 0
        eventually(lambda: os.path.exists("done"), seconds=10)


@case
def gathering_loses_no_worker_of_a_step_that_a_holder_never_waits_for():
    source = """
        os.setsid()
        if os.fork() == 0:
            if (step := os.fork()) == 0:
                os.setpgid(0, 0); os.system('(sleep 1; touch done) &'); os._exit(0)
            os.waitid(os.P_PID, step, os.WEXITED | os.WNOWAIT)
            lock('map')
            ready(); time.sleep(0.4); os._exit(0)
        time.sleep(99)"""
    with Wrapper(["timeout", "--foreground", "99", *python(source)]):  # A leader can't setsid.
        assert release(pause("map", gather_ms=3000)) == "released"
        eventually(lambda: os.path.exists("done"), seconds=10)
