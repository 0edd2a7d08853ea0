#!/usr/bin/env python3
# Runs the built program, $PROGRAM, with output that nobody is reading, which no fake can hold up.
import concurrent.futures
import contextlib
import json
import os
import pathlib
import select
import subprocess
import sys
import threading

sys.dont_write_bytecode = True
sys.path.insert(0, str(pathlib.Path(__file__).resolve().parent.parent / "demo"))
from archive import Archive

os.environ["HOME"] = os.getcwd()


@contextlib.contextmanager
def slope_archive():
    with Archive(0, lambda x, y: round(x), 1000, 10) as archive:
        threading.Thread(target=archive.serve_forever, daemon=True).start()
        yield archive
        archive.shutdown()


def slope_job(archive, north=320):
    job = f"--archive http://127.0.0.1:{archive.server_port} --area 0 0 320 {north} --smallest-tile 20 --long-edge 3 101"
    return [os.environ["PROGRAM"], *job.split()]


@contextlib.contextmanager
def running(command, **streams):
    with subprocess.Popen(command, **streams) as run:
        try:
            yield run
        finally:
            run.kill()


def expect_the_slope_job_to_finish(archive, seconds):
    run = subprocess.run(slope_job(archive), capture_output=True, text=True, timeout=seconds)
    assert run.returncode == 0 and run.stdout.count("LineString") == 320


def a_map_and_its_summary_in_one_unread_pipe_do_not_hold_up_the_next_run(north):
    with slope_archive() as archive:
        with running(slope_job(archive, north), stdout=subprocess.PIPE, stderr=subprocess.STDOUT) as first:
            assert select.select([first.stdout], [], [], 20)[0], "the map should have begun"
            expect_the_slope_job_to_finish(archive, seconds=20)
            *lines, summary = first.communicate(timeout=20)[0].decode().splitlines()

    segments = json.loads("".join(lines))["features"]
    assert first.returncode == 0 and len(segments) >= north
    assert summary == f"contours: requests: {len(archive.tiles) - 40}, segments: {len(segments)}, notes: 0"


with concurrent.futures.ThreadPoolExecutor(max_workers=20) as pool:
    list(pool.map(a_map_and_its_summary_in_one_unread_pipe_do_not_hold_up_the_next_run, [470, 480, 490, 500, 1000]))
