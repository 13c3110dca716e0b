"""Runs the built wrapper on real jobs, and checks it without using its own ways of looking."""
import contextlib
import fcntl
import glob
import json
import os
import signal
import socket
import subprocess
import sys
import tempfile
import textwrap
import time

from job_helpers import make_files, take_flock_by_a_child, take_ofd_lock

PROGRAM = os.environ["PROGRAM"]
TEST_FOLDER = os.path.dirname(os.path.abspath(__file__))

# A shell's line that makes the job ready, and then goes on only once the test calls `go`.
WAIT_FOR_GO = "touch ready; until [ -e go ]; do sleep 0.01; done"


def go():
    make_files("go")


def eventually(condition, seconds=30):
    deadline = time.monotonic() + seconds
    while not condition():
        assert time.monotonic() < deadline, "timed out"
        time.sleep(0.005)


def shell(line):
    return ["bash", "-c", line]


def python(source):
    prelude = f"import sys; sys.path.append({TEST_FOLDER!r}); from job_helpers import *\n"
    return [sys.executable, "-c", prelude + textwrap.dedent(source)]


def can_flock(path):
    with open(path, "a") as file:
        try:
            fcntl.flock(file, fcntl.LOCK_EX | fcntl.LOCK_NB)
            return True
        except BlockingIOError:
            return False


def connect():
    connection = socket.socket(socket.AF_UNIX)
    connection.connect("job.sock")
    connection.settimeout(60)
    return connection


def write(connection, **call):
    connection.sendall(json.dumps(call).encode() + b"\n")


def send(**call):
    connection = connect()
    write(connection, **call)
    return connection


def receive(connection):
    with connection, connection.makefile() as reader:
        return json.loads(reader.readline())


def needs(*paths, mode="exclusive"):
    return [{"path": os.path.abspath(path), "mode": mode} for path in paths]


def ask(*paths, mode="exclusive", wait_ms=30_000, hold_ms=60_000, **options):
    files = needs(*paths, mode=mode)
    return send(type="pause", files=files, wait_ms=wait_ms, hold_ms=hold_ms, **options)


def pause(*paths, **options):
    return receive(ask(*paths, **options))


def extend(grant, **options):
    return receive(send(type="extend", id=grant["id"], **options))


def release(grant):
    assert grant["type"] == "granted", grant
    return receive(send(type="release", id=grant["id"]))["type"]


def status():
    return receive(send(type="status"))


def expect_refusal(reason, kind, mode, holder):
    """Asks for `map`, which just one lock has to be in the way of. `holder` is a pid."""
    reply = pause("map", wait_ms=200)
    assert reply.get("reason") == reason, reply
    [wait] = reply["waits"]
    assert wait["cause"] == dict(type="lock", path=os.path.abspath("map"), kind=kind, mode=mode)
    assert wait["detail"].endswith(f" (pid {holder})"), reply


def command(action, *arguments, input=""):
    words = [PROGRAM, action, "-s", "job.sock", *arguments]
    done = subprocess.run(words, input=input, capture_output=True, text=True, timeout=60)
    return done.returncode, done.stdout, done.stderr


class Wrapper:
    """A wrapper around a job, which creates the file `ready` once the test may begin."""

    def __init__(self, job, *flags, stderr=None, max_descriptors=None, redirection="", pass_fds=()):
        self.mark = f"JOB_FOLDER={os.getcwd()}"
        with open("log", "w") as log:
            command = [PROGRAM, "run", "--socket", "job.sock", *flags, "env", self.mark, *job]
            limit = f"ulimit -n {max_descriptors}; " if max_descriptors else ""
            if limit or redirection:
                command = ["sh", "-c", f'{limit}exec "$@" {redirection}', "sh", *command]
            options = dict(stdin=subprocess.DEVNULL, stderr=stderr or log, pass_fds=pass_fds)
            self.process = subprocess.Popen(command, **options)

    def __enter__(self):
        try:
            eventually(lambda: os.path.exists("ready"))
        except AssertionError:
            self.__exit__()
            raise
        return self

    def __exit__(self, *_):
        self.process.kill()
        self.process.wait()

    def threads(self):
        """The state of each live thread of the job, found by its environment, not its parents."""
        states = {}
        for folder in glob.glob("/proc/[0-9]*/task/*"):
            try:
                with open(f"{folder}/environ", "rb") as environ, open(f"{folder}/stat") as stat:
                    if self.mark.encode() in environ.read().split(b"\0"):
                        states[int(os.path.basename(folder))] = stat.read().rsplit(") ", 1)[1][0]
            except OSError:
                pass  # It has exited, or isn't ours.
        return states

    def is_frozen(self):
        return set(self.threads().values()) == {"T"}

    def is_running(self):
        states = self.threads().values()
        return len(states) > 0 and "T" not in states


@contextlib.contextmanager
def fresh_folder():
    top = os.getcwd()
    with tempfile.TemporaryDirectory(dir=top) as folder:
        os.chdir(folder)
        yield
        os.chdir(top)


def case(test, turn=fcntl.LOCK_SH):
    """Runs a test at once, in a folder of its own."""
    with open(__file__) as turns, fresh_folder():
        fcntl.flock(turns, turn)
        test()
    print("ok", test.__name__, flush=True)


def lone_case(test):
    """Runs a test while no other script is running one. They share the cores and the lock table."""
    case(test, fcntl.LOCK_EX)
