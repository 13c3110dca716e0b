#!/usr/bin/env python3
"""Locks with no known holder, on files that the job has or hasn't mapped into memory."""
import struct

from harness import *

OFD_LOCK = "fcntl.fcntl(fd, fcntl.F_OFD_SETLK, struct.pack('h30x', fcntl.F_WRLCK))"
CHILD_FLOCK = "os.set_inheritable(fd, True); assert os.system(f'flock -s {fd}') == 0"


def indexer(lock="", then="ready(); time.sleep(99)"):
    """A job that keeps `map` by a mapping alone. Python's own mmap would keep a descriptor."""
    with open("map", "w") as file:
        file.write("aisles")
    return python(f"""
        libc, size = ctypes.CDLL(None), ctypes.c_size_t(6)
        libc.mmap.restype = ctypes.c_void_p
        fd = os.open('map', os.O_RDWR)
        {lock}
        address = ctypes.c_void_p(libc.mmap(None, size, 1, 1, fd, ctypes.c_long(0)))
        os.close(fd)
        signal.signal(signal.SIGUSR1, lambda *_: libc.munmap(address, size))
        {then}""")


def take_ofd_lock(file):
    fcntl.fcntl(file, fcntl.F_OFD_SETLK, struct.pack("h30x", fcntl.F_WRLCK))


def take_flock_by_a_child(file):
    subprocess.run(["flock", "0"], stdin=file, check=True)


def expect_refusal(reason, kind, mode, holder):
    reply = pause("map", wait_ms=200)
    assert reply.get("reason") == reason, reply
    [wait] = reply["waits"]
    assert wait["cause"] == dict(type="lock", path=os.path.abspath("map"), kind=kind, mode=mode)
    assert wait["detail"].endswith(f" (pid {holder})"), reply


def expect_grant(path, **options):
    reply = pause(path, wait_ms=200, **options)
    assert reply["type"] == "granted" and reply["waits"] == [], reply
    return reply


@case
def an_ofd_lock_that_a_mapping_keeps_is_in_the_way_until_it_is_unmapped():
    with Wrapper(indexer(OFD_LOCK)) as wrapper:
        [pid] = wrapper.threads()
        expect_refusal("timed_out", "ofd", "exclusive", pid)
        code, _, errors = command("pause", "--wait", "200ms", "map")
        assert code == 1 and "exclusive ofd held by" in errors, errors
        assert wrapper.is_running()

        os.kill(pid, signal.SIGUSR1)
        eventually(lambda: os.path.abspath("map") not in open(f"/proc/{pid}/maps").read())
        expect_grant("map")


@case
def a_shared_flock_whose_taker_has_exited_is_only_in_the_way_of_a_writer():
    with Wrapper(indexer(CHILD_FLOCK)) as wrapper:
        expect_refusal("timed_out", "flock", "shared", *wrapper.threads())
        expect_grant("map", mode="shared")


@case
def a_planner_can_lock_a_mapped_file_and_extend_its_pause():
    with Wrapper(indexer()):
        for take_lock in [take_ofd_lock, take_flock_by_a_child]:
            first = expect_grant("map")
            with open("map", "r+") as ours:
                take_lock(ours)
                second = expect_grant("map")
                assert release(first) == "released"
                third = expect_grant("map")
                assert release(second) == release(third) == "released"


@case
def a_lock_from_before_the_pause_is_the_jobs_though_nobody_had_named_its_file():
    with Wrapper(indexer(OFD_LOCK)) as wrapper:
        first = expect_grant("routes")
        expect_refusal("paused_for_others", "ofd", "exclusive", *wrapper.threads())
        assert release(first) == "released"


@case
def a_lock_on_a_file_that_the_job_has_not_mapped_is_ignored():
    with Wrapper(indexer()), open("routes", "w") as ours:
        take_ofd_lock(ours)
        expect_grant("routes")
