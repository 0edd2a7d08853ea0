#!/usr/bin/env python3
# Runs the built program, $PROGRAM, with what only real processes have: locks, signals, pipes and sockets.
import concurrent.futures
import contextlib
import os
import pathlib
import signal
import subprocess
import sys
import tempfile
import threading
import time

sys.dont_write_bytecode = True
sys.path.insert(0, str(pathlib.Path(__file__).resolve().parent.parent / "demo"))
from archive import Archive, Handler

os.environ["HOME"] = os.getcwd()
signal.signal(signal.SIGINT, signal.default_int_handler)  # If it were ignored, the runs would ignore it too.
SLOPE_JOB = "--area 0 0 320 320 --smallest-tile 20 --long-edge 3 101"


@contextlib.contextmanager
def slope_archive(requests, window_ms, ground=lambda x, y: round(x), port=0):
    with Archive(port, ground, requests, window_ms) as archive:
        threading.Thread(target=archive.serve_forever, daemon=True).start()
        yield archive
        archive.shutdown()

    assert archive.refusals == 0, "the limit was exceeded"


def start(archive, job=SLOPE_JOB, path=""):
    """Starts a run in a folder of its own."""
    command = [os.environ["PROGRAM"], "--archive", f"http://127.0.0.1:{archive.server_port}{path}", *job.split()]
    pipe = subprocess.PIPE
    return subprocess.Popen(command, cwd=tempfile.mkdtemp(dir="."), stdout=pipe, stderr=pipe, text=True)


def finish(run):
    """Returns what the run printed on standard output, and on standard error."""
    try:
        printed = run.communicate(timeout=60)
    finally:
        run.kill()

    assert run.returncode == 0, printed[1]
    return printed


def runs_in_different_folders_take_turns():
    with slope_archive(10, 500) as archive:
        printed = [finish(run) for run in [start(archive, path=path) for path in ("", "/", "")]]

    assert len(archive.tiles) == 120
    assert all(out == printed[0][0] and out.count("LineString") == 320 for out, _ in printed)
    assert sum("waiting for another run" in err for _, err in printed) == 2


def a_map_that_nobody_reads_yet_does_not_hold_up_the_next_run():
    with slope_archive(1000, 10) as archive:
        first = start(archive, SLOPE_JOB + " " + " ".join(map(str, range(1, 320, 8))))
        assert os.read(first.stdout.fileno(), 1) == b"{"
        try:
            finish(start(archive))
            assert first.poll() is None, "the first map should be too large for its pipe"
        finally:
            finish(first)


def a_run_waits_after_one_that_was_stopped(stop):
    """The fakes in src/stopped_runs.tests make the request late. This checks real signals and a real lock."""
    is_asked, is_stopped = threading.Event(), threading.Event()

    def slow_slope(x, y):
        is_asked.set()
        is_stopped.wait(30)
        return round(x)

    with slope_archive(10, 200, slow_slope) as archive:
        archive.handle_error = lambda *_: None  # The stopped run can't be sent its reply.
        first = start(archive)
        assert is_asked.wait(30)
        first.send_signal(stop)
        first.communicate(timeout=5)
        is_stopped.set()

        began = time.monotonic()
        out, err = finish(start(archive))
        assert time.monotonic() - began >= 30 and "an earlier run was stopped" in err
        assert out.count("LineString") == 320 and len(archive.tiles) == 41
        assert finish(start(archive)) == (out, "contours: requests: 40, segments: 320, notes: 0\n")


def a_retry_after_is_kept_to_by_the_next_run():
    """The fakes in src/embargoed_runs.tests try the rest. This checks a real folder and a real clock."""
    replied_at = []

    class RefusingHandler(Handler):
        def send_response(self, status):
            replied_at.append(time.monotonic())
            is_last_tile = len(replied_at) == 1 + 40
            super().send_response(429 if is_last_tile else status)
            if is_last_tile:
                self.send_header("Retry-After", "25")

    with slope_archive(1000, 500) as archive:
        archive.RequestHandlerClass = RefusingHandler
        first = start(archive)
        first.communicate(timeout=20)
        assert first.returncode == 3

        out, err = finish(start(archive))
        assert 25 <= replied_at[41] - replied_at[40] < 30
        assert out.count("LineString") == 320 and "sent an earlier run a Retry-After" in err
        assert finish(start(archive)) == (out, "contours: requests: 40, segments: 320, notes: 0\n")


def a_short_outage_costs_no_tiles():
    def slope(x, y):
        if len(before.tiles) == 15:
            before.socket.close()  # The 15th tile is still delivered.
        return round(x)

    port = int(os.environ["PORT"])
    with Archive(port, slope, 1000, 10) as before:
        run = start(before)
        before.timeout = 30
        for _ in range(1 + 15):
            before.handle_request()

    time.sleep(2)
    with slope_archive(1000, 10, port=port) as after:
        _, err = finish(run)

    assert err == "contours: requests: 40, segments: 320, notes: 0\n"
    assert len(before.tiles + after.tiles) == len(set(before.tiles + after.tiles)) == 40


runs_in_different_folders_take_turns()
a_map_that_nobody_reads_yet_does_not_hold_up_the_next_run()
a_short_outage_costs_no_tiles()
with concurrent.futures.ThreadPoolExecutor() as pool:
    retry_after = pool.submit(a_retry_after_is_kept_to_by_the_next_run)
    list(pool.map(a_run_waits_after_one_that_was_stopped, [signal.SIGINT, signal.SIGKILL]))
    retry_after.result()
