#!/usr/bin/env python3
# Runs the built program, $PROGRAM, with a store on a real disk.
import concurrent.futures
import contextlib
import os
import pathlib
import subprocess
import sys
import threading

sys.dont_write_bytecode = True
sys.path.insert(0, str(pathlib.Path(__file__).resolve().parent.parent / "demo"))
from archive import Archive, hills

os.environ["HOME"] = os.getcwd()


@contextlib.contextmanager
def serving(ground, requests, window_ms):
    with Archive(0, ground, requests, window_ms) as archive:
        threading.Thread(target=archive.serve_forever, daemon=True).start()
        yield archive
        archive.shutdown()

    assert archive.refusals == 0, "the limit was exceeded"


def run(archive, job, path=""):
    command = [os.environ["PROGRAM"], "--archive", f"http://127.0.0.1:{archive.server_port}{path}", *job.split()]
    return subprocess.run(command, capture_output=True, text=True, timeout=120)


def runs_at_once_share_a_store():
    job = "--area 0 0 320 320 --smallest-tile 20 --long-edge 3 101 --store slope/tiles"
    with serving(lambda x, y: round(x), 10, 500) as archive, concurrent.futures.ThreadPoolExecutor() as pool:
        runs = list(pool.map(lambda path: run(archive, job, path), ["", "/", ""]))

    assert len(archive.tiles) == len(set(archive.tiles)) == len(os.listdir("slope/tiles")) == 40
    assert all(each.returncode == 0 and each.stdout == runs[0].stdout for each in runs)
    assert runs[0].stdout.count("LineString") == 320


def thousands_of_tiles_are_spread_over_several_runs():
    job = "--area 0 0 2048 2048 --smallest-tile 4 --long-edge 1 -1000 3000 8000"
    capped_job = job + " --store hills --max-requests 2000"
    with serving(hills, 1000, 10) as archive:
        plain = run(archive, job)
        needed, archive.tiles = archive.tiles, []
        assert plain.returncode == 0 and 4000 < len(needed) < 6000

        for sent, exit_code in [(2000, 3), (4000, 3), (6000, 0)]:
            last = run(archive, capped_job)
            assert last.returncode == exit_code and archive.tiles == needed[:sent]

    # The archive has gone, so this run would fail if it so much as asked for the limit.
    offline = run(archive, capped_job)
    assert last.stdout == offline.stdout == plain.stdout
    assert offline.stderr.startswith(f"contours: requests: 0, reused: {len(needed)},")


runs_at_once_share_a_store()
thousands_of_tiles_are_spread_over_several_runs()
