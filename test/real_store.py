#!/usr/bin/env python3
# Runs the built program, $PROGRAM, with a store on a real disk.
import concurrent.futures
import os
import subprocess
import sys

sys.dont_write_bytecode = True
from harness import command_for, hills, serving, slope_job


def run(archive, job, path=""):
    return subprocess.run(command_for(archive, job, path), capture_output=True, text=True, timeout=120)


def runs_at_once_share_a_store():
    job = slope_job() + " --store slope/tiles"
    with serving(requests=10, window_ms=500) as archive, concurrent.futures.ThreadPoolExecutor() as pool:
        runs = list(pool.map(lambda path: run(archive, job, path), ["", "/", ""]))

    assert len(archive.tiles) == len(set(archive.tiles)) == len(os.listdir("slope/tiles")) == 40
    assert all(each.returncode == 0 and each.stdout == runs[0].stdout for each in runs)
    assert runs[0].stdout.count("LineString") == 320


def thousands_of_tiles_are_spread_over_several_runs():
    job = "--area 0 0 2048 2048 --smallest-tile 4 --long-edge 1 -1000 3000 8000"
    capped_job = job + " --store hills --max-requests 2000"
    with serving(hills) as archive:
        plain = run(archive, job)
        needed, archive.tiles = archive.tiles, []
        assert plain.returncode == 0 and 4000 < len(needed) < 6000

        for sent, exit_code in [(2000, 3), (4000, 3), (6000, 0)]:
            last = run(archive, capped_job)
            assert last.returncode == exit_code and archive.tiles == needed[:sent]

    # The archive has gone, so this run would fail if it so much as asked for the limit.
    offline = run(archive, capped_job)
    assert last.stdout == offline.stdout == plain.stdout
    assert offline.stderr.startswith(f"contours: requests: 0, reused: {len(needed)},")


runs_at_once_share_a_store()
thousands_of_tiles_are_spread_over_several_runs()
