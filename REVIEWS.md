# Reviews

## 2027-01-07, at 6b305dd (after `--clip`)

**No bug was found.** The built program was run against scripted archives on the loopback address.

- 600 drawn jobs, with gaps, 404s, tiles that disagree and points on a level. No tile came twice,
  contours broke only under a note, and coarse cells had notes. `--clip` gave the same requests and the
  area's part of the map. Capped runs with a store added up to the same requests and bytes.
- Five runs at once, and Ctrl-C or a kill with another run waiting. No window saw too many requests,
  nor did one with a limit of 5,000.
- Odd addresses, options, store paths and homes, links among them, and closed or full output.
- Replies that were chunked, cut short, dripped, silent, compressed, redirected or the wrong shape.
- Saved tiles that were emptied, cut short, swapped or made into folders, pipes and links, and a store
  that was deleted or replaced during a run.
- 50,000 levels, narrow ditches up to 82 km long, and a 10 km sheet of 77,308 tiles. That sheet took
  151 s, or 13 s from its store, in about 400 MB at most.

Not tried: a working https archive, IPv6, a power cut, a full disk under the store, and file permissions.

### For the owner to decide

These look deliberate, but each could hurt a user. The slope job is
`--area 0 0 320 320 --smallest-tile 20 --long-edge 3 101`, on ground whose elevation in centimetres is
x in metres. It takes 40 tiles.

1. **Earlier requests can cost a whole window of silent waiting.** The archive allowed 40 a minute, and
   had seen 40 just 59 s before. The slope job had room after 1 s, but waited 60 s and said nothing.
   With a daily limit, a job that's resumed a few minutes early would wait a day, and hold up your other
   runs. Should a waiting run ask for the limit again, or at least say how long it will wait?
2. **A Retry-After ends with the run.** Two slope jobs started together, and the first one's last tile
   got a 429 with `Retry-After: 60`. The second requested a tile 10 ms later. That's within the stated
   limit, and you asked for no extra wait after a run that ends by itself, but an archive may shut out
   a client for it. Should the pause carry over?
3. **Runs can go over the limit together, with no warning beforehand.** On a limit of 10 in 500 ms, two
   slope jobs put 20 in one window when one named the archive `localhost` and the other `127.0.0.1`.
   They did the same when the folder of turns was deleted between their starts. Is it enough that
   README.md lists both among the things that the limit supposes?
4. **`--clip` leaves gaps at the north and east sides, with no note for them.** This is NOTES.md's open
   question. On the same ground, `--area 0 0 2970 2110 --smallest-tile 200 --clip 1001` stops its
   contour 10 m short of the border. With `--long-edge 200` it stops 30 m short, with no notes and
   exit 0. A strip that's thinner than a cell can lose the whole contour:
   `--area 0 0 2000 5 --smallest-tile 200 --clip 1001` prints no segments. May a segment be cut at the
   border?
5. **Five tiles in a row that always fail stop a job for good.** The archive answered 404 for the
   southern half of the slope job, as one might for the sea. Three runs with one store each asked for
   the same five tiles, and exited with 3 and no segments. The northern half was never requested.
   Should a 404 count toward the five?
6. **A store's tiles can't be links to files outside it.** With a folder of links to another store's 40
   tiles, the slope job warned, and requested all 40 on every run. The store itself may be a link.
   Should such links be followed, so that stores can be merged that way?

## 2027-01-07, at a6af4b7 (where the last review didn't look)

**One bug was found.** It's narrow, and loses no data. The built program was run against scripted
archives on the loopback address.

- Working https (TLS 1.2 and 1.3, and a job of 19,946 tiles) and IPv6, with three runs that spelt one
  address differently. Handshakes that failed, connections that broke after the request, and a killed
  TLS helper. No tile came twice in a run.
- A full disk, denied access, a read-only disk and I/O errors, injected at the calls that the store and
  the file of turns make, one at a time. Also limits on file size and open files. Every map that was
  printed was right, and the next run requested what hadn't been saved.
- Five kinds of signal, in a request and in a wait, each followed by a second run. A 35 s suspension.
- Output to pipes, sockets and terminals that nobody was reading, and to non-blocking ones.
- Replies with a 103, a byte order mark, `101.0`, extra or repeated fields, and extreme limits.
- 250 drawn jobs, many at the ends of the allowed coordinates, sizes and elevations. Contours joined up,
  and the clipped and stored maps agreed with the whole one. A 33 km ditch beside a coarse tile's side.

Not tried: a real power cut, real file permissions (the errors were injected), and other systems than Linux.

### Bug: a run can keep its turn until its map is read

The archive's elevation in centimetres is x in metres, and its limit is never reached.

    C="tmp/main --archive $URL --smallest-tile 20 --long-edge 3"
    $C --area 0 0 320 480 101 2>&1 | { sleep 1; $C --area 0 0 320 320 101 > b; cat > a; }

- **The right answer:** both runs finish in about a second. NOTES.md says that a turn "doesn't wait for
  its map to be read", and the first run has had all of its 48 tiles.
- **What it did:** the second run said `waiting for another run to finish with this archive`, and both
  were still stuck when they were killed 130 s later. A run that's started separately waits too, until
  the first one's pipe is read. Killing the first run instead costs the next one the 30 s wait.
- **When:** it depends on the map's size. In place of 480, north sides of 471, 490, 500, 990 and 1000
  hung too (maps of 61,657 to 65,325 bytes, and 129,515 to 130,826). With 470, 501, 970, 1010 and four
  larger ones up to 7900, or without `2>&1`, both runs finished.

### For the owner to decide

These follow the six above, and use the same slope job. The sheet is
`--area 0 0 10000 10000 --smallest-tile 25`, whose coarse points are 320 m apart.

7. **A whole hill can be missed, with no note.** A cone 50 m high and 400 m across at 4960, 4960 gave
   the sheet no segments, no notes and exit 0, for levels 1001, 2001, 3001 and 4001. At 4800, 4800 it
   gave 1,074 segments. NOTES.md says so, but README.md doesn't, and no option sets the coarse grid.
   Should one?
8. **A missing point hides the surveyed ground around it, up to a coarse cell away.** A cone 600 m across
   at 4800, 4800 gave 1,616 segments, and none once its summit alone was null. With null for x under 10 m,
   as at a coast, and ground rising 10 cm a metre, levels 501, 1001, 2001 and 3001 gave no segments. Both
   exit with 0, and have `no_data` notes that are 3.2 km wide. Should a cell with some corners surveyed
   be refined?
9. **One 503 stops a run for a whole window, whatever Retry-After says.** With 1,000 allowed in 40 s, the
   slope job's third tile got a 503 with `Retry-After: 1`. The run paused for 40 s, and didn't say so.
   With a daily limit it was still paused when it was killed after 45 s. By NOTES.md that lasts a day,
   during which it keeps its turn. Should a 503's shorter Retry-After be believed?
10. **A store that spans a new survey gives false contours, with no warning.** The slope job was capped at
    16 requests, the ground was raised by 10 cm, and the job was finished from the same store. It drew
    the true line at x = 91, and 240 more segments between x = 94 and 97, with no notes and exit 0.
    Tiles that were all null when saved stay so too. README.md says to start afresh, but a user may not
    know of the survey. Should a run warn when its tiles disagree about a point?
11. **An https archive has to mark the end of each reply.** One that sent no Content-Length, and closed
    with no TLS close_notify, had five whole tiles refused, and the job stopped with exit 3. The same
    replies work over http. The message says to set `Request.allow_close_delimited`, which a user can't
    do. Should such replies be taken, since JSON that's cut short wouldn't parse anyway?
