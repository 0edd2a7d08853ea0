#!/usr/bin/env python3
# Runs the built program, $PROGRAM, against the demo archive over real sockets.
import collections
import json
import math
import resource
import subprocess
import sys

sys.dont_write_bytecode = True
from harness import command_for, hills, serving


def draw(ground, arguments, **limit):
    """Returns the tiles that were requested, the segments as (level, start, end), and the notes."""
    with serving(ground, **limit) as archive:
        run = subprocess.run(command_for(archive, arguments), stdout=subprocess.PIPE, check=True, timeout=120)

    assert len(set(archive.tiles)) == len(archive.tiles), "a tile was requested twice"
    segments, notes = [], []
    for feature in json.loads(run.stdout)["features"]:
        if "note" in feature["properties"]:
            notes.append(feature)
        else:
            segments.append((feature["properties"]["level_cm"], *map(tuple, feature["geometry"]["coordinates"])))
    return archive.tiles, segments, notes


def assert_closed(segments):
    starts = collections.Counter((level, start) for level, start, _ in segments)
    assert starts and starts == collections.Counter((level, end) for level, _, end in segments)


def a_cone_gives_circles_under_a_tight_limit():
    def distance(x, y):
        return math.hypot(x - 310, y - 330)

    def cone(x, y):
        return round(10_000 - 25 * distance(x, y))

    arguments = "--area 0 0 640 640 --smallest-tile 20 --long-edge 3 5000 8000"
    tiles, segments, notes = draw(cone, arguments, requests=20, window_ms=200)
    radius = {5000: 200, 8000: 80}
    assert notes == []
    assert_closed(segments)
    assert all(abs(distance(*start) - radius[level]) < 0.05 for level, start, _ in segments)
    assert abs(sum(math.dist(start, end) for _, start, end in segments) - math.tau * 280) < 1

    # Each tile beyond the coarse grid touches a circle, to within the reach of a coarser cell.
    for x, y, size in tiles[16:]:
        assert any(abs(distance(x + size / 2, y + size / 2) - r) < size * 0.75 for r in radius.values())


def hills_are_drawn_from_thousands_of_tiles():
    tiles, segments, notes = draw(hills, "--area 0 0 2048 2048 --smallest-tile 4 --long-edge 1 -1000 3000 8000")
    assert 4000 < len(tiles) < (2048 // 4) ** 2 / 50

    # The only notes are where one of the points that were served is exactly on a level.
    served = {(x + i * size / 10, y + j * size / 10) for x, y, size in tiles for i in range(11) for j in range(11)}
    on_level = [place for place in served if hills(*place) in (-1000, 3000, 8000)]
    for note in notes:
        (west, south), _, (east, north), *_ = note["geometry"]["coordinates"][0]
        assert note["properties"]["reason"] == "on_level"
        assert any(west <= x <= east and south <= y <= north for x, y in on_level)

    assert_closed(segments)
    assert all(abs(hills(*start) - level) <= 1 for level, start, _ in segments)


def a_narrow_gully_is_followed_for_thousands_of_rounds():
    def gully(x, y):
        return round(min(abs(y - x / 977) * 100, 900))

    _, segments, _ = draw(gully, "--area 0 -10240 40960 10240 --smallest-tile 20 --long-edge 4 350")
    assert sum(math.dist(start, end) for _, start, end in segments) > 2 * 40960 - 1


def a_ditch_beside_coarse_tiles_costs_little_more_than_one_alone():
    """The ditch is found a tile at a time, and each tile adds points to a coarse cell's north side."""

    def ditch(x, y):
        return 0 if y == 1 or (x, y) == (0, 0) else 100

    def cpu_seconds(south):
        before = resource.getrusage(resource.RUSAGE_CHILDREN).ru_utime
        _, segments, _ = draw(ditch, f"--area 0 {south} 20480 5120 --smallest-tile 10 --long-edge 1 50")
        assert sum(math.dist(start, end) for _, start, end in segments) > 2 * 20480 - 1
        return resource.getrusage(resource.RUSAGE_CHILDREN).ru_utime - before

    alone, beside = cpu_seconds(south=0), cpu_seconds(south=-5120)
    assert beside < 3 * alone, f"{beside:.1f} s of CPU time, against {alone:.1f} s alone"


def a_clipped_sheet_shows_its_area_and_nothing_more():
    def ramp(x, y):
        return round(7 * x + 11 * y + hills(x, y) / 4)

    def is_inside(place):
        return 0 <= place[0] <= 2970 and 0 <= place[1] <= 2110

    job = "--area 0 0 2970 2110 --smallest-tile 200 " + " ".join(map(str, range(1001, 44_000, 1000)))
    tiles, segments, notes = draw(ramp, job)
    clipped_tiles, clipped_segments, clipped_notes = draw(ramp, job + " --clip")
    assert clipped_tiles == tiles
    assert clipped_segments == [each for each in segments if is_inside(each[1]) and is_inside(each[2])]
    assert len(clipped_segments) < len(segments) and clipped_notes != notes

    for note in notes:
        [ring] = note["geometry"]["coordinates"]
        ring[:] = [[min(x, 2970), min(y, 2110)] for x, y in ring]
    assert clipped_notes == notes

    # A contour stops less than one 20 m cell short of the north or east side.
    starts = {(level, start) for level, start, _ in clipped_segments}
    ends = {(level, end) for level, _, end in clipped_segments}
    assert all(x == 0 or y == 0 or x > 2950 or y > 2090 for _, (x, y) in starts ^ ends)


def the_largest_area_is_refined_around_one_point():
    def spike(x, y):
        return 10_000_000 if (x, y) == (-100_000_000, -100_000_000) else -10_000_000

    tiles, segments, _ = draw(spike, "--area -100000000 -100000000 100000000 100000000 --smallest-tile 1 0")
    assert [size for _, _, size in tiles] == [2**26] * 9 + [2**power for power in range(25, 5, -1)]
    assert segments == [(0, (-99_999_996.8, -100_000_000), (-100_000_000, -99_999_996.8))]


def the_largest_area_is_clipped():
    _, _, notes = draw(lambda x, y: None, "--area -100000000 -100000000 100000000 100000000 --smallest-tile 1 --clip 0")
    corners = [corner for note in notes for corner in note["geometry"]["coordinates"][0]]
    assert len(notes) == 9 and max(map(max, corners)) == -min(map(min, corners)) == 100_000_000


a_cone_gives_circles_under_a_tight_limit()
hills_are_drawn_from_thousands_of_tiles()
a_narrow_gully_is_followed_for_thousands_of_rounds()
a_ditch_beside_coarse_tiles_costs_little_more_than_one_alone()
a_clipped_sheet_shows_its_area_and_nothing_more()
the_largest_area_is_refined_around_one_point()
the_largest_area_is_clipped()
