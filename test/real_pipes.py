#!/usr/bin/env python3
# Runs the built program, $PROGRAM, with output that nobody is reading, which no fake can hold up.
import concurrent.futures
import contextlib
import itertools
import json
import os
import pathlib
import select
import subprocess
import sys
import tempfile
import threading

sys.dont_write_bytecode = True
from harness import Handler, command_for, serving, slope_job, summary


class AlteringHandler(Handler):
    """Passes the next tile's reply through the archive's `alter`, if it has one."""

    def reply(self, status, value):
        if "elevations" in value and self.server.alter:
            alter, self.server.alter = self.server.alter, None
            status, value = alter(value)
        super().reply(status, value)


@contextlib.contextmanager
def running(command, **streams):
    with subprocess.Popen(command, **streams) as run:
        try:
            yield run
        finally:
            run.kill()


def expect_the_slope_job_to_finish(archive, seconds):
    run = subprocess.run(command_for(archive, slope_job()), capture_output=True, text=True, timeout=seconds)
    assert run.returncode == 0 and run.stdout.count("LineString") == 320


def a_map_that_nobody_reads_yet_does_not_hold_up_the_next_run():
    with serving() as archive:
        command = command_for(archive, slope_job()) + [str(level) for level in range(1, 320, 8)]
        with running(command, stdout=subprocess.PIPE, stderr=subprocess.PIPE) as first:
            assert os.read(first.stdout.fileno(), 1) == b"{"
            expect_the_slope_job_to_finish(archive, seconds=60)
            assert first.poll() is None, "the first map should be too large for its pipe"
            _, err = first.communicate(timeout=60)
            assert first.returncode == 0, err


def a_map_and_its_summary_in_one_unread_pipe_do_not_hold_up_the_next_run(north):
    with serving() as archive:
        command = command_for(archive, slope_job(north))
        with running(command, stdout=subprocess.PIPE, stderr=subprocess.STDOUT) as first:
            assert select.select([first.stdout], [], [], 20)[0], "the map should have begun"
            expect_the_slope_job_to_finish(archive, seconds=20)
            *lines, last = first.communicate(timeout=20)[0].decode().splitlines(keepends=True)

    segments = json.loads("".join(lines))["features"]
    assert first.returncode == 0 and len(segments) >= north
    assert last == summary(len(archive.tiles) - 40, len(segments))


def full_pipe():
    """Returns the ends of a pipe that has no room for another byte."""
    reader, writer = os.pipe()
    os.set_blocking(writer, False)
    with contextlib.suppress(BlockingIOError):
        while True:
            os.write(writer, b"\n" * 4096)
    os.set_blocking(writer, True)
    return reader, writer


def nothing_that_a_run_prints_after_its_last_request_holds_up_the_next(status, trouble, shares_pipe):
    """The run's one request gets `status`. `trouble` is part of a warning that the run has cause for."""
    with serving(handler=AlteringHandler) as archive:
        archive.alter = None
        store = pathlib.Path(tempfile.mkdtemp(dir="."))
        command = command_for(archive, slope_job()) + ["--store", store]
        subprocess.run(command, capture_output=True, check=True, timeout=20)

        def tile_file(x, y, size):
            return next(store.glob(f"*_{x}_{y}_{size}"))

        requested, later = (tile_file(*tile) for tile in archive.tiles[-2:])
        requested.unlink()
        if trouble == "can't save":
            requested.mkdir()
        elif trouble == "is damaged":
            later.write_text("")
        elif trouble == "disagree":
            tile_file(0, 0, 80).unlink()
            archive.alter = lambda tile: (200, {"elevations": [each + 1 for each in tile["elevations"]]})
            subprocess.run(command + ["--max-requests", "1"], capture_output=True, timeout=20)

        is_asked = threading.Event()
        archive.alter = lambda tile: is_asked.set() or (status, tile)
        reader, writer = full_pipe()
        stdout = writer if shares_pipe else subprocess.DEVNULL
        with running(command + ["--max-requests", "1"], stdout=stdout, stderr=writer) as first, open(reader) as pipe:
            os.close(writer)
            assert is_asked.wait(20)
            expect_the_slope_job_to_finish(archive, seconds=50 if status >= 500 else 20)
            assert first.poll() is None, "its pipe should be full"
            printed = pipe.read()
            assert first.wait(20) == (0 if status == 200 and trouble != "is damaged" else 3)

    # Nothing has been lost.
    *messages, last = [line for line in printed.splitlines() if line.startswith("contours: ")]
    expected = ["can't get"] * (status != 200) + [trouble] * bool(trouble)
    assert len(messages) == len(expected) and all(map(str.__contains__, messages, expected)), messages
    assert last.startswith("contours: requests: 1, ") and ("\n]}\n" in printed) == shares_pipe


a_map_that_nobody_reads_yet_does_not_hold_up_the_next_run()

# A 500 makes the run keep its turn for 30 s, so the cases run at once.
with concurrent.futures.ThreadPoolExecutor(max_workers=40) as pool:
    list(pool.map(a_map_and_its_summary_in_one_unread_pipe_do_not_hold_up_the_next_run, [470, 480, 490, 500, 1000]))
    cases = itertools.product([200, 404, 500], ["", "disagree", "is damaged", "can't save"], [False, True])
    cases = [case for case in cases if case[0] == 200 or case[1] != "can't save"]  # A failed tile isn't saved.
    list(pool.map(nothing_that_a_run_prints_after_its_last_request_holds_up_the_next, *zip(*cases)))
