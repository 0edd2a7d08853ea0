#!/usr/bin/env python3
# Runs the built program, $PROGRAM, with what only real processes have: locks, signals and sockets.
import concurrent.futures
import os
import signal
import subprocess
import sys
import tempfile
import threading
import time

sys.dont_write_bytecode = True
from harness import Archive, Handler, command_for, serving, slope, slope_job, summary

signal.signal(signal.SIGINT, signal.default_int_handler)  # If it were ignored, the runs would ignore it too.


def start(archive, path=""):
    """Starts a run in a folder of its own."""
    command = command_for(archive, slope_job(), path)
    pipe = subprocess.PIPE
    return subprocess.Popen(command, cwd=tempfile.mkdtemp(dir="."), stdout=pipe, stderr=pipe, text=True)


def finish(run):
    """Returns what the run printed on standard output, and on standard error."""
    try:
        printed = run.communicate(timeout=60)
    finally:
        run.kill()

    assert run.returncode == 0, printed[1]
    return printed


def runs_in_different_folders_take_turns():
    with serving(requests=10, window_ms=500) as archive:
        printed = [finish(run) for run in [start(archive, path=path) for path in ("", "/", "")]]

    assert len(archive.tiles) == 120
    assert all(out == printed[0][0] and out.count("LineString") == 320 for out, _ in printed)
    assert sum("waiting for another run" in err for _, err in printed) == 2


def a_run_waits_after_one_that_was_stopped(stop):
    """The fakes in src/stopped_runs.tests make the request late. This checks real signals and a real lock."""
    is_asked, is_stopped = threading.Event(), threading.Event()

    def slow_slope(x, y):
        is_asked.set()
        is_stopped.wait(30)
        return slope(x, y)

    with serving(slow_slope, requests=10, window_ms=200) as archive:
        archive.handle_error = lambda *_: None  # The stopped run can't be sent its reply.
        first = start(archive)
        assert is_asked.wait(30)
        first.send_signal(stop)
        first.communicate(timeout=5)
        is_stopped.set()

        began = time.monotonic()
        out, err = finish(start(archive))
        assert time.monotonic() - began >= 30 and "an earlier run was stopped" in err
        assert out.count("LineString") == 320 and len(archive.tiles) == 41
        assert finish(start(archive)) == (out, summary(40))


def a_retry_after_is_kept_to_by_the_next_run():
    """The fakes in src/embargoed_runs.tests try the rest. This checks a real folder and a real clock."""
    replied_at = []

    class RefusingHandler(Handler):
        def send_response(self, status):
            replied_at.append(time.monotonic())
            is_last_tile = len(replied_at) == 1 + 40
            super().send_response(429 if is_last_tile else status)
            if is_last_tile:
                self.send_header("Retry-After", "25")

    with serving(window_ms=500, handler=RefusingHandler) as archive:
        first = start(archive)
        first.communicate(timeout=20)
        assert first.returncode == 3

        out, err = finish(start(archive))
        assert 25 <= replied_at[41] - replied_at[40] < 30
        assert out.count("LineString") == 320 and "sent an earlier run a Retry-After" in err
        assert finish(start(archive)) == (out, summary(40))


def a_short_outage_costs_no_tiles():
    def slope_until_outage(x, y):
        if len(before.tiles) == 15:
            before.socket.close()  # The 15th tile is still delivered.
        return slope(x, y)

    port = int(os.environ["PORT"])
    with Archive(port, slope_until_outage, 1000, 10) as before:
        run = start(before)
        before.timeout = 30
        for _ in range(1 + 15):
            before.handle_request()

    time.sleep(2)
    with serving(port=port) as after:
        _, err = finish(run)

    assert err == summary(40)
    assert len(before.tiles + after.tiles) == len(set(before.tiles + after.tiles)) == 40


runs_in_different_folders_take_turns()
a_short_outage_costs_no_tiles()
with concurrent.futures.ThreadPoolExecutor() as pool:
    retry_after = pool.submit(a_retry_after_is_kept_to_by_the_next_run)
    list(pool.map(a_run_waits_after_one_that_was_stopped, [signal.SIGINT, signal.SIGKILL]))
    retry_after.result()
