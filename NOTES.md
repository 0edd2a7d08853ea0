# Notes

## Open questions
- **Which archive?** The spec names no archive and no protocol, so the tool has a small one of its
  own, in which the archive states its limit and serves tiles.
- **What is a "long" edge?** The spec doesn't say. It's one longer than `--long-edge`, which is 10 m
  by default. It isn't derived from the smallest tile size, because the spec has those as two
  separate reasons to stop.
- **May a tile be asked for again after a failure?** "No tile is requested twice" is taken
  literally, even after a 429 or a lost reply. The tile's area gets a note instead.
- **Should a point that's exactly on a level cause refinement?** By the spec's strict test it
  doesn't, so a contour that runs exactly through coarse points is drawn from those alone.

## Rules that must always hold
1. No window of time sees more of my requests than the archive's stated limit.
2. No tile is requested twice in a run.
3. An edge straddles a level exactly when some level lies strictly between its two elevations.
4. Denser points are asked for only in tiles that a long, straddling edge crosses, and never in a
   tile below my smallest size.
5. Every contour segment ends on triangle edges whose elevations bracket its level.
6. Contours don't break where coarse and fine tiles meet.
7. Wherever refinement stopped early or points are missing, a note says so.
