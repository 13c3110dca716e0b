#!/usr/bin/env python3
"""Requests that gather: which processes run during a round, and when rounds and rests end."""
from harness import *

SHARDS = [f"shard{number}" for number in range(8)]


def job(source, *names):
    """A job that's ready once a process has signed each of these names."""
    signed = [f"{name}.pid" for name in names]
    ending = f"\nwait_for(*{signed}); ready(); time.sleep(99)"
    return Wrapper(python(textwrap.dedent(source) + ending))


def stuck_job():
    return job("spawn(tick); spawn(hold, 'map')", "ticker", "map")


def pid_of(name):
    return int(os.readlink(f"{name}.pid"))


def running(wrapper):
    return {pid for pid, state in wrapper.threads().items() if state != "T"}


def ticks():
    return [float(word) for word in open("ticks").read().split()]


def expect_round(stopped, running):
    eventually(lambda: "gathering" in status())
    assert status()["gathering"] == dict(stopped=stopped, running=running), status()
    assert command("status")[1].startswith(f"gathering: {stopped} stopped, {running} running\n")


def workers(paths, locked_time, free_time):
    source = f"""
        def work(name, path):
            sign(name)
            while True:
                fd = lock(path); time.sleep({locked_time})
                os.close(fd); time.sleep({free_time})
        for worker in enumerate({paths}): spawn(work, *worker)"""
    return job(source, *range(len(paths)))


def expect_ten_grants(paths, wrapper):
    with wrapper:
        for _ in range(10):
            time.sleep(0.15)  # A pause leaves the workers in step.
            _, output, _ = command("pause", "--json", "--gather", "2s", "--wait", "3s", *paths)
            grant = json.loads(output)
            assert wrapper.is_frozen() and all(map(can_flock, paths)), grant
            assert release(grant) == "released" and wrapper.is_running()
            print(f"granted in {grant['waited_ms']} ms")


@case
def eight_workers_with_a_shard_each():
    locked_time, free_time = "random.uniform(0.05, 0.11)", "random.uniform(0.01, 0.03)"
    expect_ten_grants(SHARDS, workers(SHARDS, locked_time, free_time))


@case
def eight_workers_that_are_each_under_timeout_in_a_session_of_their_own():
    with open("worker", "w") as worker:
        worker.write("while :; do flock $1 sleep 0.0$((70 + RANDOM % 21)); sleep 0.02; done")
    start = "for n in {0..7}; do timeout 60 bash worker shard$n & done; touch ready; wait"
    expect_ten_grants(SHARDS, Wrapper(["setsid", *shell(start)]))


@case
def three_workers_that_contend_for_one_file():
    expect_ten_grants(["map"] * 3, workers(["map"] * 3, 0.02, 0.02))


@case
def a_round_ends_when_its_caller_is_refused_or_hangs_up():
    with stuck_job() as wrapper:
        for hangs_up in [False, True]:
            caller = ask("map", gather_ms=5000, wait_ms=30_000 if hangs_up else 1000)
            expect_round(stopped=2, running=1)
            earlier = ticks()
            time.sleep(0.3)
            assert ticks() == earlier
            if hangs_up:
                caller.close()
                eventually(lambda: not status()["waiting"], seconds=1)
            else:
                reply = receive(caller)
                assert reply["reason"] == "timed_out" and reply["waited_ms"] >= 1000, reply
                assert [wait["cause"]["kind"] for wait in reply["waits"]] == ["flock"]
            assert wrapper.is_running() and "gathering" not in status()
            assert command("status")[1].startswith("running\n")


@case
def rounds_and_rests_take_turns_however_callers_come_and_go():
    with stuck_job():
        callers = []
        for _ in range(30):
            callers.append(ask("map", gather_ms=300, wait_ms=1000))
            time.sleep(0.1)
        times = ticks()
        assert all(receive(caller)["reason"] == "timed_out" for caller in callers)

    silences = [(start, end) for start, end in zip(times, times[1:]) if end - start > 0.2]
    rounds = [end - start for start, end in silences]
    rests = [later[0] - earlier[1] for earlier, later in zip(silences, silences[1:])]
    assert len(rounds) >= 3 and all(0.2 < each < 0.5 for each in rounds + rests), (rounds, rests)


def wait_for_a_worker_that_reads_a_pipe(is_writer_its_child):
    source = f"""
        reader, writer = os.pipe()
        def write(): sign('writer'); wait_for('go'); os.write(writer, b'.')
        def work():
            if {is_writer_its_child}: spawn(write)
            fd = lock('map'); sign('worker'); os.read(reader, 1); os.close(fd)
        spawn(work)
        if not {is_writer_its_child}: spawn(write)"""
    with job(source, "worker", "writer"):
        caller = ask("map", gather_ms=1000, wait_ms=5000)
        eventually(lambda: "gathering" in status())
        go()
        grant = receive(caller)
        assert release(grant) == "released"
        return grant["waited_ms"]


@case
def a_holder_that_waits_for_its_sibling_comes_clear_in_the_rest():
    assert 1000 <= wait_for_a_worker_that_reads_a_pipe(is_writer_its_child=False) < 2000


@case
def a_holder_that_waits_for_its_child_comes_clear_in_the_round():
    assert wait_for_a_worker_that_reads_a_pipe(is_writer_its_child=True) < 1000


@case
def a_stopped_process_runs_again_for_a_plain_request_whose_grant_ends_the_round():
    source = """
        def route(): fd = lock('routes'); sign('routes'); wait_for('go'); os.close(fd)
        spawn(hold, 'map'); spawn(route)"""
    with job(source, "map", "routes") as wrapper:
        caller = ask("map", gather_ms=5000, wait_ms=3000)
        expect_round(stopped=2, running=1)
        go()
        time.sleep(0.2)
        assert pid_of("routes") not in running(wrapper) and not can_flock("routes")

        assert pause("routes", wait_ms=1000)["type"] == "granted"
        assert command("status")[1].startswith("paused\n") and wrapper.is_frozen()
        assert receive(caller)["reason"] == "paused_for_others" and wrapper.is_frozen()


@case
def sigterm_ends_a_round_and_the_whole_job():
    with stuck_job() as wrapper:
        caller = ask("map", gather_ms=30_000)
        expect_round(stopped=2, running=1)
        wrapper.process.terminate()
        eventually(lambda: not wrapper.threads(), seconds=1)
        reply = receive(caller)
        assert reply.get("reason") == "job_ended", reply


@case
def a_holder_that_was_stopped_by_hand_stays_stopped():
    with stuck_job() as wrapper:
        others = running(wrapper) - {pid_of("map")}
        os.kill(pid_of("map"), signal.SIGSTOP)
        eventually(lambda: running(wrapper) == others)
        caller = ask("map", gather_ms=5000, wait_ms=500)
        expect_round(stopped=3, running=0)
        assert receive(caller)["reason"] == "timed_out" and running(wrapper) == others


@case
def requests_that_start_no_round():
    with stuck_job() as wrapper:
        assert command("pause", "--gather", "0s", "map")[0] == 2
        assert command("pause", "--gather", "999us", "map")[0] == 2
        assert pause("map", gather_ms=0)["type"] == "invalid"
        assert pause("map", gather_ms=1000, wait_ms=0)["reason"] == "timed_out"
        assert wrapper.is_running() and "gathering" not in status()
        grant = pause("routes", gather_ms=1000)
        assert grant["type"] == "granted" and grant["waits"] == []


@case
def each_process_that_shares_a_descriptor_runs_but_not_the_taker_that_closed_it():
    source = """
        fd = lock('map'); spawn(sign, 'first'); spawn(sign, 'second'); os.close(fd)
        threading.Thread(target=time.sleep, args=[99]).start()"""
    with job(source, "first", "second"), ask("map", gather_ms=30_000):
        expect_round(stopped=1, running=2)


@case
def locks_in_mappings_and_in_a_threads_own_descriptors_make_holders_beside_a_plain_one():
    source = """
        def map_routes():
            keep_by_mapping(lock('routes'))
            spawn(sign, 'first'); spawn(sign, 'second'); os._exit(0)
        def hold_apart(): unshare_descriptors(); hold('index'); time.sleep(99)
        spawn(map_routes); os.wait()
        spawn(hold, 'map'); spawn(lambda: threading.Thread(target=hold_apart).start())"""
    with job(source, "first", "second", "map", "index"):
        with ask("map", "routes", "index", gather_ms=30_000):
            expect_round(stopped=1, running=4)
