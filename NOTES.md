# Notes

## Rules that must always hold
1. No window of time sees more of my requests than the archive's stated limit, even when my runs
   overlap or I stop one.
2. No tile reaches the archive twice in a run. Once a request may have been sent, it's never repeated.
3. An edge straddles a level exactly when some level lies strictly between its two elevations.
4. Denser points are asked for only in tiles that a long, straddling edge crosses, and never in a
   tile below my smallest size.
5. Every contour segment ends on triangle edges whose elevations bracket its level.
6. Contours don't break where coarse and fine tiles meet.
7. Wherever refinement stopped early or points are missing, a note says so.
8. Wherever a segment ends on a long edge, a note says why.
9. A store never changes the map. While the archive's elevations stay the same, a run that gets every
   tile it needs prints exactly what it would without one.
10. A tile that's soundly saved is never requested again.
11. Each delivered tile is saved before the next request is sent, if there's a store that can take it.
12. An archive's address can't be read from the store.
13. No run sends more tile requests than its cap.
14. With `--clip`, nothing that's printed lies outside the area.
15. `--clip` never changes which tiles are requested.
16. A map that's drawn from tiles that disagree always comes with a warning.
17. Once a run has dealt with its last tile, its unread output never holds up another run.
18. My runs that take turns send an archive nothing while its Retry-After lasts, up to a day.

## Other rules
- The coarse tiles start at the area's south-west corner. Their size is the smallest size, doubled
  until four of them span the longer side.
- Refining asks only for those quarters of a tile that the edge crosses. An edge on the border
  between two tiles refines both.
- Without `--clip`, segments may pass the area's north and east sides by less than one cell.
- With `--clip`, a segment is printed if both of its ends, once rounded, are in the area or on its
  sides. The gap that a crossing segment leaves gets no note.
- In drawing, a point that's exactly on a level counts as above it. So a ridge that's exactly on a
  level is drawn once in each direction, and a valley floor or a lone peak isn't drawn.
- A segment has the higher ground on its left. Its ends are rounded to a centimetre, and it's left
  out if they're then the same.
- If two tiles disagree about a point, the first elevation is used. A null never hides an elevation.
- The warning that tiles disagree comes before the map, so that part of a map never goes without it.
  It covers every point of the tiles that are used, even outside the area.
- A cell with a corner that wasn't surveyed has no contours, and isn't refined.
- Requests go one at a time, each on a new connection with 30 s to finish. Redirects aren't followed.
- Any failure to connect is tried again, including a failed lookup, a TLS handshake that fails, and
  30 s of silence. A try that wasn't sent takes no room in the limit, and isn't among the `requests`
  in the summary. Only a tile's last try is reported. Asking for the limit is tried just once.
- Each request counts for a thousandth longer than the stated window, plus up to 2 ms, in case the
  archive's clock is slow.
- A Retry-After counts for a day at most, and even if the rest of that reply breaks off. A date in it
  is read by this machine's clock, and one that's past is a Retry-After of 0.
- Only a 429's or a 503's Retry-After carries over to later runs, including one in the reply for the
  limit. The rest of a pause, such as a 429's whole window, ends with its run.
- A run keeps its turn while it waits out an earlier run's Retry-After. Any wait for a stopped run goes
  on at the same time, and isn't added to it.
- If a Retry-After can't be saved, or its file can't be read or is damaged, the run warns and goes on.
- A wait is announced to the nearest second. If the limit is still used up when a pause ends, that's
  one wait, which is put down to the limit. The pauses between tries to connect aren't announced.
- If a request was sent and got a 5xx or no reply, the tool pauses for 30 s, in case it's still on its
  way. If that was the last request, it prints the map during that pause, and keeps its turn until
  the end of it, so that the next run's `used` includes the request. What's left to say on standard
  error, such as the summary, waits for the end of the turn. So does a map whose tiles disagree, since
  its warning comes first.
- A failed tile, or a problem with the store, is reported when the run comes to the next tile that it
  has to request, or else once its turn has ended. While it has more to request, a run whose standard
  error is full does hold up others.
- A run asks for its turn when it comes to the first tile that it has to request. The turn lasts until
  it has dealt with every tile. Runs that are waiting go in no set order. A run that's suspended, as by
  Ctrl-Z, keeps its turn.
- A run that's waiting for its turn doesn't look in the store again until it gets it. If it then has
  nothing left to request, it doesn't ask for the limit or wait for a stopped run.
- A run that's stopped in its turn, once it has found a tile to request there, makes the next one with
  a tile to request at that archive wait the whole 30 s, however long after it starts, since the date
  isn't trusted. That wait comes before asking for the limit, so also before finding that the archive
  is down.
- An archive's host is the same whatever its case, with or without a final dot, and however an IPv6
  address is written. A port that's left out is the scheme's own. Two names for one machine, such as
  localhost and 127.0.0.1, are two archives. That goes for the store too, where paths and queries are
  compared as they're written, apart from one trailing slash on the path.
- The map is printed at the end, so a run that's interrupted prints none. Without a store, it starts over.
- A tile's file that holds another tile, or another archive's, counts as altered. Each damaged tile
  gets one warning, even if the run can't request it.
- A saved tile that can't be read, as for lack of permission, counts as not saved. That gets one warning
  in all.
- After a tile couldn't be saved, the run still tries to save the later ones.
- A saved tile takes no room in the limit or the cap. One that the job wouldn't have asked for is left
  out of its map, even if it's finer. A failed tile isn't saved.
- A saved tile ends a row of failures, as a delivered one does. Once five in a row have failed, or the
  cap is spent, the run requests no more, but goes on refining with saved tiles.
- If five failures stopped the run, even on its last allowed request, the tiles that are left are
  `not_requested` and not `over_budget`.
- A cap is written in digits alone, so `+5` is a wrong command line.
- A reader that closes the pipe early, as `head` does, counts as a map that couldn't be written.
- The area's coordinates must be within 100,000 km of zero, and elevations and levels within 100 km.
  A tile with an elevation beyond that counts as failed.
