#!/usr/bin/env python3
"""Each way that a real job can hold a lock, or be hard to stop."""
import itertools
import re
import sqlite3

from harness import *


def expect_conflict(job, kind, path="map"):
    with open("map", "w") as file:
        file.write("aisles")
    with Wrapper(job) as wrapper:
        reply = pause(path, wait_ms=300)
        assert reply["type"] == "refused", reply
        assert kind in [wait["cause"].get("kind") for wait in reply["waits"]], reply
        assert wrapper.is_running()
        assert pause("routes")["type"] == "granted"
        assert wrapper.is_frozen()


def holding(source):
    return python(f"fd = os.open('map', os.O_RDWR)\n{source}\nready(); time.sleep(99)")


@case
def a_posix_lock_on_a_few_bytes():
    expect_conflict(holding("fcntl.lockf(fd, fcntl.LOCK_EX, 2, 3)"), "posix")


@case
def an_ofd_lock_which_has_no_pid():
    expect_conflict(holding("take_ofd_lock(fd)"), "ofd")


@case
def a_lease_which_the_check_must_not_break():
    expect_conflict(holding("take_lease(fd)"), "lease")


@case
def a_lock_that_only_a_mapping_keeps():
    expect_conflict(holding("take_flock(fd); keep_by_mapping(fd)"), "flock")


@case
def a_lock_whose_taker_has_exited():
    expect_conflict(shell("exec 9<map; flock 9; touch ready; sleep 99"), "flock")


@case
def a_lock_in_a_daemon_that_outlives_the_command():
    expect_conflict(shell("(setsid flock map sh -c 'touch ready; sleep 99' &)"), "flock")


@case
def a_lock_under_another_name():
    job = "ln map hard; ln -s hard soft; flock map sh -c 'touch ready; sleep 99'"
    expect_conflict(shell(job), "flock", "soft")


@case
def no_name_that_leads_the_caller_to_a_locked_file_is_granted():
    os.makedirs("planner/below")
    with Wrapper(shell("flock planner/map sh -c 'touch ready; sleep 99'")):
        os.chdir("planner")  # The wrapper's working folder is now another.
        os.symlink("../job.sock", "job.sock")
        here, folder = os.getcwd(), os.dup2(os.open(".", os.O_RDONLY), 99)

        def names(start):
            """Ways to the map that begin at `start`, which is this folder."""
            link = f"link{len(os.listdir())}"
            os.symlink(start, link + "\udcff")
            os.symlink(f"../{link}\udcff", f"below/{link}")
            starts = [start, f"/{start}", f"/dev/..{start}", f"{here}/below/{link}"]
            return [start + rest for start in starts for rest in ["/map", "/./below/..//map"]]

        def causes(name):
            reply = receive(send(type="pause", files=[{"path": name}], wait_ms=0, hold_ms=1))
            return [wait["cause"]["type"] for wait in reply["waits"]]

        os.symlink(".", "self")
        for start in [here, f"{here}/self", f"/proc/{os.getpid()}/fd/{folder}"]:
            for name in names(start):
                assert causes(name) == ["lock"], name
        for start in [f"/dev/fd/{folder}", "/proc/self/cwd", "/proc/thread-self/cwd"]:
            for name in names(start):
                assert os.path.samefile(name, "map") and causes(name) == ["unknown_file"], name

        os.symlink("loop/loop", "loop")
        assert causes(f"{here}/loop") == ["unknown_file"]


@case
def a_lock_in_the_child_of_a_second_thread():
    start = """os.system("flock map sh -c 'touch ready; sleep 99'")"""
    expect_conflict(python(f"threading.Thread(target=lambda: {start}).start()"), "flock")


@case
def a_lock_in_a_process_whose_first_thread_has_exited():
    job = """
        lock('map', 'ofd')
        threading.Thread(target=lambda: (time.sleep(0.1), ready(), time.sleep(99))).start()
        exit_thread()"""
    expect_conflict(python(job), "ofd")


@case
def an_ofd_lock_in_a_thread_with_descriptors_of_its_own():
    job = """
        def work():
            unshare_descriptors()
            lock('map', 'ofd')
            ready(); time.sleep(99)
        threading.Thread(target=work).start()"""
    expect_conflict(python(job), "ofd")


@case
def each_kind_of_lock_in_each_kind_of_thread():
    kinds = ["flock", "posix", "lease", "ofd"]
    for kind, unshares, first_exits in itertools.product(kinds, *[[False, True]] * 2):
        job = f"""
            def work():
                if {unshares}: unshare_descriptors()
                lock('map', '{kind}')
                ready(); time.sleep(99)
            threading.Thread(target=time.sleep, args=[99]).start()
            threading.Thread(target=work).start()
            if {first_exits}: exit_thread()"""
        with fresh_folder():
            expect_conflict(python(job), kind)


@case
def sqlite_in_wal_mode():
    job = """
        import sqlite3
        database = sqlite3.connect('map.db')
        database.executescript('pragma journal_mode = wal; create table aisles (number)')
        database.execute('insert into aisles values (1)')
        ready()
        wait_for('go')
        database.commit(); open('committed', 'w'); time.sleep(99)"""

    def locks_that_refuse(*files):
        code, _, errors = command("pause", "--wait", "200ms", *files)
        assert code == 1, errors
        return [re.search(r"([^/]*) held by ", line)[1] for line in errors.splitlines()[1:]]

    both = ["--shared", "map.db", "--shared", "map.db-shm"]
    with Wrapper(python(job)):
        assert locks_that_refuse(*both) == ["map.db-shm: exclusive posix"]
        go()
        eventually(lambda: os.path.exists("committed"))

        code, output, errors = command("pause", "--wait", "200ms", *both)
        assert code == 0, errors
        ours = sqlite3.connect("map.db", timeout=0)
        ours.execute("insert into aisles values (2)")
        ours.commit()
        ours.close()
        assert command("release", output.strip())[0] == 0
        assert locks_that_refuse("map.db") == ["map.db: shared posix"]


@case
def a_lock_outside_the_job_is_ignored_even_if_it_has_no_pid():
    with open("map", "w") as ours, Wrapper(holding("")):
        take_ofd_lock(ours)
        assert pause("map", wait_ms=5000)["type"] == "granted"


@case
def a_job_that_is_only_waiting_for_the_lock_does_not_get_it_while_paused():
    with open("map", "w") as ours:
        fcntl.flock(ours, fcntl.LOCK_EX)
        with Wrapper(shell("touch ready; flock map sleep 99")):
            time.sleep(0.1)
            grant = pause("map")
            fcntl.flock(ours, fcntl.LOCK_UN)
            time.sleep(0.1)
            assert can_flock("map")
            release(grant)
            eventually(lambda: not can_flock("map"))


@case
def a_job_that_keeps_starting_threads_and_vforking():
    job = """
        def spawn(): os.waitpid(os.posix_spawnp('true', ['true'], os.environ), 0)
        ready()
        while True:
            threads = [threading.Thread(target=spawn) for _ in range(3)]
            for thread in threads: thread.start()
            for thread in threads: thread.join()"""
    with Wrapper(python(job)) as wrapper:
        for _ in range(50):
            grant = pause("map")
            assert wrapper.is_frozen(), (grant, wrapper.threads())
            release(grant)


@case
def a_process_whose_only_live_thread_keeps_being_replaced():
    job = """
        import _thread
        beats = os.open('beats', os.O_CREAT | os.O_WRONLY)
        def hand_over(): os.write(beats, b'.'); _thread.start_new_thread(hand_over, ())
        hand_over(); ready()
        exit_thread()"""
    with Wrapper(python(job)):
        for _ in range(100):
            beats = os.path.getsize("beats")
            eventually(lambda: os.path.getsize("beats") > beats)
            grant = pause("map")
            beats = os.path.getsize("beats")
            time.sleep(0.005)
            assert os.path.getsize("beats") == beats, grant
            release(grant)


@case
def a_job_that_someone_else_continues_is_frozen_again():
    with Wrapper(python("ready(); time.sleep(99)")) as wrapper:
        grant = pause("map")
        os.kill(min(wrapper.threads()), signal.SIGCONT)
        eventually(wrapper.is_frozen)
        assert release(grant) == "released" and wrapper.is_running()


@case
def a_lock_taken_in_a_moment_between_two_stops_revokes_the_pause():
    job = """
        def lock_and_stop(*_):
            signal.signal(signal.SIGCONT, signal.SIG_DFL)
            lock('map')
            os.kill(os.getpid(), signal.SIGSTOP)
        signal.signal(signal.SIGCONT, lock_and_stop); ready()
        while True: time.sleep(0.01)"""
    with Wrapper(python(job)) as wrapper:
        grant = pause("map")
        os.kill(min(wrapper.threads()), signal.SIGCONT)
        eventually(lambda: "revoked" in open("log").read())
        assert release(grant) == "not_held"
