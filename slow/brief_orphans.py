#!/usr/bin/env python3
"""A planner locks a mapped file while the job keeps starting orphans. This keeps every core busy,
so run it alone:

    stet build && (cd tmp && PROGRAM=$PWD/main ../slow/brief_orphans.py)
"""
import os
import sys

sys.path.append(os.path.join(os.path.dirname(os.path.abspath(__file__)), "../test"))
from harness import *

JOB = """
    import mmap
    with open('map', 'w') as file: file.write('aisles')
    kept = mmap.mmap(os.open('map', os.O_RDWR), 0)
    ready(); os.system('while :; do (true &); done')"""


@case
def no_pause_in_200_is_revoked():
    busy = ["timeout", "300", "sh", "-c", "while :; do :; done"]
    loops = [subprocess.Popen(busy) for _ in range(2 * os.cpu_count())]
    try:
        with Wrapper(python(JOB)):
            for _ in range(200):
                id = pause("map")["id"]
                plan = f'(flock 9; sleep 0.15; "$PROGRAM" release -s job.sock {id}) 9<map'
                subprocess.run(shell(plan), check=True)
            assert "revoked" not in open("log").read()
    finally:
        for loop in loops:
            loop.terminate()
