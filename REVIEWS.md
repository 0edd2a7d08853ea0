# Reviews

## 2027-01-07, at 6b305dd (after `--clip`)

**No bug was found.** The built program was run against scripted archives on the loopback address.

- 600 drawn jobs, with gaps, 404s, tiles that disagree and points on a level. No tile came twice,
  contours broke only under a note, and coarse cells had notes. `--clip` gave the same requests and the
  area's part of the map. Capped runs with a store added up to the same requests and bytes.
- Five runs at once, and Ctrl-C or a kill with another run waiting. No window saw too many requests,
  nor did one with a limit of 5,000.
- Odd addresses, options, store paths and homes, links among them, and closed or full output.
- Replies that were chunked, cut short, dripped, silent, compressed, redirected or the wrong shape.
- Saved tiles that were emptied, cut short, swapped or made into folders, pipes and links, and a store
  that was deleted or replaced during a run.
- 50,000 levels, narrow ditches up to 82 km long, and a 10 km sheet of 77,308 tiles. That sheet took
  151 s, or 13 s from its store, in about 400 MB at most.

Not tried: a working https archive, IPv6, a power cut, a full disk under the store, and file permissions.

### For the owner to decide

These look deliberate, but each could hurt a user. The slope job is
`--area 0 0 320 320 --smallest-tile 20 --long-edge 3 101`, on ground whose elevation in centimetres is
x in metres. It takes 40 tiles.

1. **Earlier requests can cost a whole window of silent waiting.** The archive allowed 40 a minute, and
   had seen 40 just 59 s before. The slope job had room after 1 s, but waited 60 s and said nothing.
   With a daily limit, a job that's resumed a few minutes early would wait a day, and hold up your other
   runs. Should a waiting run ask for the limit again, or at least say how long it will wait?
2. **A Retry-After ends with the run.** Two slope jobs started together, and the first one's last tile
   got a 429 with `Retry-After: 60`. The second requested a tile 10 ms later. That's within the stated
   limit, and you asked for no extra wait after a run that ends by itself, but an archive may shut out
   a client for it. Should the pause carry over?
3. **Runs can go over the limit together, with no warning beforehand.** On a limit of 10 in 500 ms, two
   slope jobs put 20 in one window when one named the archive `localhost` and the other `127.0.0.1`.
   They did the same when the folder of turns was deleted between their starts. Is it enough that
   README.md lists both among the things that the limit supposes?
4. **`--clip` leaves gaps at the north and east sides, with no note for them.** This is NOTES.md's open
   question. On the same ground, `--area 0 0 2970 2110 --smallest-tile 200 --clip 1001` stops its
   contour 10 m short of the border. With `--long-edge 200` it stops 30 m short, with no notes and
   exit 0. A strip that's thinner than a cell can lose the whole contour:
   `--area 0 0 2000 5 --smallest-tile 200 --clip 1001` prints no segments. May a segment be cut at the
   border?
5. **Five tiles in a row that always fail stop a job for good.** The archive answered 404 for the
   southern half of the slope job, as one might for the sea. Three runs with one store each asked for
   the same five tiles, and exited with 3 and no segments. The northern half was never requested.
   Should a 404 count toward the five?
6. **A store's tiles can't be links to files outside it.** With a folder of links to another store's 40
   tiles, the slope job warned, and requested all 40 on every run. The store itself may be a link.
   Should such links be followed, so that stores can be merged that way?
