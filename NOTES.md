# Notes

## Rules that must always hold
1. No window of time sees more of my requests than the archive's stated limit, even when my runs
   overlap or I stop one.
2. My runs that take turns send an archive nothing while its Retry-After lasts, up to a day.
3. No tile reaches the archive twice in a run. Once a request may have been sent, it's never repeated.
4. No run sends more tile requests than its cap.
5. An edge straddles a level exactly when some level lies strictly between its two elevations.
6. Denser points are asked for only in tiles that a long, straddling edge crosses, and never in a
   tile below my smallest size.
7. Every contour segment ends on triangle edges whose elevations bracket its level.
8. Contours don't break where coarse and fine tiles meet.
9. Wherever refinement stopped early, points are missing or a segment ends on a long edge, a note
   says why.
10. A map that's drawn from tiles that disagree always comes with a warning.
11. A store never changes the map. While the archive's elevations stay the same, a run that gets every
    tile it needs prints exactly what it would without one.
12. If there's a store that can take it, each delivered tile is saved before the next request is sent.
    A tile that's soundly saved is never requested again.
13. An archive's address can't be read from the store.
14. With `--clip`, nothing that's printed lies outside the area, and the same tiles are requested.
15. Once a run has dealt with its last tile, its unread output never holds up another run.

## Other rules
These are the ones that neither SPEC.md nor README.md gives.

### The map
- The coarse tiles start at the area's south-west corner.
- An edge on the border between two tiles refines both.
- In drawing, a point that's exactly on a level counts as above it. So a ridge that's exactly on a
  level is drawn once in each direction, and a valley floor or a lone peak isn't drawn.
- A segment has the higher ground on its left. Its ends are rounded to a centimetre, and it's left
  out if they're then the same.
- Only cells that overlap the area are drawn. One with a corner that wasn't surveyed has no contours,
  and isn't refined.
- `--clip` goes by a segment's rounded ends. The gap that a crossing segment leaves gets no note.
- The warning that tiles disagree covers every point of the tiles that are used, even outside the area.
- The map is printed at the end, so a run that's interrupted prints none. A reader that closes the pipe
  early, as `head` does, counts as a map that couldn't be written.

### Requests and waits
- Requests go one at a time, each on a new connection with 30 s to finish. Redirects aren't followed.
- A failed lookup, a failed TLS handshake and 30 s of silence are all failures to connect. Such a try
  takes no room in the limit, and isn't among the summary's `requests`. Only a tile's last try is
  reported, and the request for the limit gets just one.
- Each request counts for a thousandth longer than the stated window, plus up to 2 ms, in case the
  archive's clock is slow.
- A Retry-After counts for a day at most, and even if the rest of that reply breaks off. A date in it
  is read by this machine's clock, and one that's past is a Retry-After of 0.
- A 429's or a 503's Retry-After carries over to later runs even from the reply for the limit. The rest
  of a pause, such as a 429's whole window, ends with its run.
- If a Retry-After can't be saved, or its file can't be read or is damaged, the run warns and goes on.
- A wait is announced to the nearest second. If the limit is still used up when a pause ends, that's
  one wait, which is put down to the limit. The pauses between tries to connect aren't announced.
- If five failures stopped the run, even on its last allowed request, the tiles that are left are
  `not_requested` and not `over_budget`.

### Turns
- A run's turn lasts from the first tile that it has to request until it has dealt with every tile. If
  its last request got a 5xx or no reply, the turn also covers that 30 s pause. A run keeps its turn
  through every wait, and while it's suspended, as by Ctrl-Z.
- Runs that are waiting go in no set order, and each looks in the store again only once it has its turn.
- The wait for a stopped run is the whole 30 s, however long ago it was stopped, since the date isn't
  trusted. It's only owed if that run had found a tile to request in its turn. It runs alongside any
  wait for an earlier Retry-After, and comes before asking for the limit, even if the archive is down.
- A failed tile, or a problem with the store, is reported when the run comes to the next tile that it
  has to request, so until its last tile a run whose standard error is full does hold up others. After
  that, messages wait for the end of the turn. The map is printed during a last 30 s pause, unless its
  tiles disagree, since that warning has to come first.
- An archive's host is the same whatever its case, with or without a final dot, and however an IPv6
  address is written. A port that's left out is the scheme's own. Two names for one machine, such as
  localhost and 127.0.0.1, are two archives. That goes for the store too, which compares paths and
  queries as they're written, apart from one trailing slash on the path.

### The store
- A tile's file that holds another tile, or another archive's, counts as altered. Each damaged tile
  gets one warning, even if the run can't request it.
- A saved tile that can't be read, as for lack of permission, counts as not saved. That gets one warning
  in all.
- After a tile couldn't be saved, the run still tries to save the later ones.
- A saved tile takes no room in the limit or the cap. One that the job wouldn't have asked for is left
  out of its map, even if it's finer.
- A saved tile ends a row of failures, as a delivered one does. Once five in a row have failed, or the
  cap is spent, the run goes on refining with saved tiles alone.

### Numbers
- A cap is written in digits alone, so `+5` is a wrong command line.
- The area's coordinates must be within 100,000 km of zero, and elevations and levels within 100 km.
  A tile with an elevation beyond that counts as failed.
