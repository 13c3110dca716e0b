#!/usr/bin/env python3
"""A machine with 30,000 locks. They would slow every other script's checks, so run this alone:

    stet build && (cd tmp && PROGRAM=$PWD/main ../slow/lock_table.py)
"""
import os
import sys

sys.path.append(os.path.join(os.path.dirname(os.path.abspath(__file__)), "../test"))
from harness import *


@case
def many_locks_outside_the_job_leave_the_log_empty():
    with Wrapper(shell("touch ready; sleep 99")) as wrapper:
        files = [open(str(number), "w") for number in range(300)]
        for file in files:
            for start in range(0, 200, 2):
                fcntl.lockf(file, fcntl.LOCK_EX, 1, start)

        grant = pause("0")
        print(f"granted in {grant['waited_ms']} ms")
        release(grant)
        wrapper.process.terminate()
        wrapper.process.wait(30)
        assert open("log").read() == "", open("log").read()
