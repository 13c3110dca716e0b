#!/usr/bin/env python3
"""The command line: what each command prints, and its exit code."""
import re

from harness import *


@case
def pause_status_and_release():
    job = f"flock -s map sh -c '{WAIT_FOR_GO}'"
    with Wrapper(shell(job)) as wrapper:
        assert command("status") == (0, "running\n", "")
        code, output, errors = command("pause", "--wait", "100ms", "map")
        assert (code, output) == (1, "")
        assert re.fullmatch(r"refused after .*\n  \S+s /.*/map: shared flock held by .*\n", errors)

        code, output, errors = command("pause", "--shared", "map", "typo")
        assert code == 0 and wrapper.is_frozen() and "doesn't exist" in errors
        pause_id = output.strip()
        assert command("status")[1].startswith(f"paused\n  {pause_id} granted, ")
        assert json.loads(command("status", "--json")[1])["totals"][0]["requests"] == 1
        assert command("release", pause_id) == (0, "", "")
        assert command("release", pause_id)[0] == 1

        go()
        assert wrapper.process.wait(30) == 0
        assert re.fullmatch(r"lockpause: waiting caused:\n.*/map.* 1 request\n", open("log").read())


@case
def a_name_need_not_be_utf8():
    with Wrapper(shell(r"flock $'m\xff p' sh -c 'touch ready; sleep 99'")):
        code, _, errors = command("pause", "--wait", "100ms", b"m\xff p")
        assert code == 1 and "exclusive flock" in errors, errors


@case
def a_locked_file_that_is_named_by_its_descriptor_is_not_granted():
    with Wrapper(shell("flock map sh -c 'touch ready; sleep 99'")):
        line = '"$PROGRAM" pause -s job.sock --wait 0s /dev/fd/99 99<map'
        done = subprocess.run(shell(line), capture_output=True, text=True, timeout=60)
        assert done.returncode == 1 and "leads through /proc/self" in done.stderr, done


@case
def every_name_that_counts_as_missing_gets_a_warning():
    os.symlink("typo", "link")
    with Wrapper(shell("flock map sh -c 'touch ready; sleep 99'")):
        for name in ["typo", "link", "link/map", "map/", "map/below"]:
            code, _, errors = command("pause", name)
            assert code == 0 and "doesn't exist" in errors, (name, errors)


@case
def a_pause_whose_id_cannot_be_printed_is_released():
    reader, closed_pipe = os.pipe()
    os.close(reader)
    with Wrapper(shell("touch map ready; sleep 99")) as wrapper, open("/dev/full", "w") as full:
        for output in [full, closed_pipe]:
            for options in [[], ["--json"]]:
                words = [PROGRAM, "pause", "-s", "job.sock", *options, "map"]
                done = subprocess.run(words, stdout=output, stderr=subprocess.PIPE, timeout=60)
                assert wrapper.is_running(), done
                assert done.returncode == 3 and b"granted" not in done.stderr, done


@case
def mistakes_have_their_own_exit_codes():
    assert command("pause")[0] == 2
    assert command("pause", "--hold", "0s", "map")[0] == 2
    assert command("status")[0] == 3
    assert command("run", "./nothing")[0] == 127
    assert command("run", "/dev/null")[0] == 126


@case
def the_job_keeps_its_streams_and_exit_code():
    assert command("run", "sh", "-c", "cat; echo b >&2; exit 7", input="a") == (7, "a", "b\n")
    assert command("run", "sh", "-c", "kill $$")[0] == 143
    assert command("run", "true") == (0, "", "")


@case
def a_second_wrapper_on_the_socket_starts_no_job():
    with Wrapper(shell("touch ready; sleep 99")):
        assert command("run", "touch", "started")[0] == 125
        assert not os.path.exists("started") and status()


@case
def the_job_reads_nothing_in_place_of_a_terminal():
    keyboard, terminal = os.openpty()
    words = [PROGRAM, "run", "-s", "job.sock", "sh", "-c", "cat; readlink /proc/self/fd/0"]
    with open(keyboard), open(terminal):
        done = subprocess.run(words, stdin=terminal, capture_output=True, text=True, timeout=60)
    assert (done.returncode, done.stdout) == (0, "/dev/null\n"), done


@lone_case
def a_daemon_that_outlives_the_command_can_be_paused_and_is_waited_for():
    make_files("map", "routes")
    with Wrapper(shell("(setsid sh -c 'sleep 1; touch done' &); touch ready; exit 7")) as wrapper:
        time.sleep(0.3)
        code, output, errors = command("pause", "map")
        assert code == 0 and command("release", output.strip())[0] == 0, errors
        assert wrapper.process.wait(30) == 7 and os.path.exists("done")
