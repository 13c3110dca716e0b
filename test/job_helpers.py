"""What a job that's written in Python can use. The tests take their own locks with it too."""
import ctypes
import fcntl
import os
import random
import signal
import struct
import subprocess
import threading
import time

CLONE_FILES = 0x400
PROT_READ = MAP_SHARED = 1

libc = ctypes.CDLL(None)
libc.mmap.restype = ctypes.c_void_p


def make_files(*paths):
    for path in paths:
        open(path, "w").close()


def ready():
    make_files("ready")


def wait_for(*paths):
    while not all(map(os.path.lexists, paths)):
        time.sleep(0.005)


def take_flock(file):
    fcntl.flock(file, fcntl.LOCK_EX)


def take_flock_by_a_child(file, *flags):
    subprocess.run(["flock", *flags, "0"], stdin=file, check=True)


def take_posix_lock(file):
    fcntl.lockf(file, fcntl.LOCK_EX)


def take_ofd_lock(file):
    fcntl.fcntl(file, fcntl.F_OFD_SETLK, struct.pack("h30x", fcntl.F_WRLCK))


def take_lease(file):
    fcntl.fcntl(file, fcntl.F_SETLEASE, fcntl.F_WRLCK)


TAKE_LOCK = dict(flock=take_flock, posix=take_posix_lock, ofd=take_ofd_lock, lease=take_lease)


def lock(path, kind="flock"):
    """Opens a file, locks it exclusively and returns the descriptor."""
    fd = os.open(path, os.O_CREAT | os.O_RDWR)
    TAKE_LOCK[kind](fd)
    return fd


def keep_by_mapping(fd):
    """Maps a file and closes its descriptor, which Python's own mmap would keep a copy of. Returns
    a function that unmaps it."""
    size = ctypes.c_size_t(1)
    address = ctypes.c_void_p(libc.mmap(None, size, PROT_READ, MAP_SHARED, fd, ctypes.c_long(0)))
    os.close(fd)

    def unmap():
        assert libc.munmap(address, size) == 0

    return unmap


def unshare_descriptors():
    assert libc.unshare(CLONE_FILES) == 0


def exit_thread():
    libc.pthread_exit(None)


def spawn(work, *arguments):
    """Starts a child that does the work, and then sleeps."""
    if os.fork() == 0:
        work(*arguments)
        time.sleep(99)
        os._exit(0)


def sign(name):
    """Leaves this process's pid where the test can find it."""
    os.symlink(str(os.getpid()), f"{name}.pid")


def hold(path):
    lock(path)
    sign(path)


def tick():
    """Keeps writing the time to the file `ticks`, to show when this process could run."""
    ticks = os.open("ticks", os.O_CREAT | os.O_WRONLY)
    sign("ticker")
    while True:
        os.write(ticks, b"%f " % time.monotonic())
        time.sleep(0.01)
