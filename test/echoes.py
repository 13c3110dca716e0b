#!/usr/bin/env python3
"""Jobs under util-linux's `script`, which stops itself on learning that its child has stopped.

Most of them wait for `go` before they end, so that a slow machine can't end one mid-pause."""
from harness import *

NUMBERS = [str(number) for number in range(1, 100_001)]


def recorded(line, output=">/dev/null"):
    return Wrapper(shell(f"exec script -qec '{line}' job.log {output}"))


def expect_every_number(wrapper):
    assert wrapper.process.wait(30) == 0
    assert [line for line in open("job.log").read().splitlines() if line.isdigit()] == NUMBERS


@case
def the_job_finishes_after_one_pause_or_many():
    for count in [1, 20]:
        with fresh_folder(), recorded(f"{WAIT_FOR_GO}; flock map seq 100000") as wrapper:
            for _ in range(count):
                assert release(pause("map")) == "released"
            go()
            expect_every_number(wrapper)


@case
def the_job_finishes_after_a_refused_request():
    with recorded(f'flock routes sh -c "{WAIT_FOR_GO}"; flock map seq 100000') as wrapper:
        assert pause("routes", wait_ms=0)["reason"] == "timed_out"
        go()
        expect_every_number(wrapper)


@case
def only_a_process_that_was_stopped_by_hand_stays_stopped():
    with recorded("sleep 50 & echo $! >pid; touch ready; sleep 50") as wrapper:
        by_hand = int(open("pid").read())
        os.kill(by_hand, signal.SIGSTOP)
        eventually(lambda: wrapper.threads()[by_hand] == "T")
        grant = pause("map")
        time.sleep(1)
        assert wrapper.is_frozen() and release(grant) == "released"
        time.sleep(2)
        assert [pid for pid, state in wrapper.threads().items() if state == "T"] == [by_hand]


@case
def the_job_finishes_though_script_was_blocked_on_its_output_until_long_after_the_pause():
    os.mkfifo("output")
    reader = os.open("output", os.O_RDWR)
    with recorded("touch ready; seq 100000", ">output") as wrapper:
        eventually(lambda: os.path.getsize("job.log") > 30_000)
        time.sleep(0.5)
        assert release(pause("map")) == "released"
        time.sleep(2)
        with subprocess.Popen(["grep", "-q", "^100000"], stdin=reader) as drain:
            try:
                expect_every_number(wrapper)
            finally:
                drain.kill()


@case
def the_job_finishes_under_one_script_inside_another():
    with recorded(f'script -qec "{WAIT_FOR_GO}; seq 100000" /dev/null') as wrapper:
        for _ in range(5):
            assert release(pause("map")) == "released"
        time.sleep(1)
        go()
        expect_every_number(wrapper)


@case
def a_shell_that_is_stopped_by_hand_well_after_a_pause_stays_stopped():
    with Wrapper(shell("echo $$ >pid; touch ready; sleep 99; true")) as wrapper:
        by_hand = int(open("pid").read())
        assert release(pause("map")) == "released"
        time.sleep(2)
        os.kill(by_hand, signal.SIGSTOP)
        eventually(lambda: wrapper.threads()[by_hand] == "T")
        assert release(pause("map")) == "released"
        time.sleep(0.3)
        assert [pid for pid, state in wrapper.threads().items() if state == "T"] == [by_hand]
