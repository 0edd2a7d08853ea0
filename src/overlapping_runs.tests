// Whole runs that take turns at an archive.
import server/scenarios {
  Peers, becomes_true, checkpoint, peer_address, run_command, set_peer, start_command, wait,
  write_file,
}
import ./expected_output { summary }
import ./fake_archives { Archives }
import ./runs {
  Digit, Few, expect_whole_map, result_of, short_job, slope_job, start_run, with_archives,
}

with scenarios, Peers = Archives()

test "three runs at once take turns, and a run on another archive doesn't wait for them" {
  with_archives(() => {
    runs = ["", "/", ""].map(path => start_run(slope_job, path: path))
    expect becomes_true(1s, () => Peers.arrivals.size > 0)

    other = result_of(start_run(slope_job, archive: "other"))
    tiles_meanwhile = Peers.tiles_at("archive").size
    results = runs.map(run => result_of(run))

    expect Peers.busiest_window() == 10 and Peers.tiles_at("archive").size == 120
    expect_whole_map(other)
    for run in results { expect run.exit_code == 0 and run.stdout == other.stdout }
    expect results.count(run => run.stderr.contains("waiting for another run")) == 2
    expect other.stderr == summary(40)
    expect tiles_meanwhile <= 50
  })
}

table Spelling | path: Str {
  plain        | ""
  with_slash   | "/"
  with_folders | "/surveys/2026/"
  with_query   | "?survey=7"
}

// A run, and how long after the one before it starts.
data Start { after_tenths: Digit, spelling: Spelling, is_elsewhere: Bool }
type Starts = List<Start> where it.size <= 4

test "however runs overlap, no archive's limit is exceeded, and each run prints its map" (
  requests: Few,
  window: Few,
  starts: Starts,
) {
  with_archives(() => {
    Peers.set_limit(requests, 300ms * window)
    Peers.serve_under("surveys/2026")
    runs = starts.map(start => {
      wait(100ms * start.after_tenths)
      start_run(
        short_job,
        if start.is_elsewhere { "other" } else { "archive" },
        start.spelling.path,
      )
    })

    for run in runs.map(run => result_of(run)) {
      expect run.exit_code == 0 and run.stdout.count("LineString") == 4
    }

    expect Peers.busiest_window() <= requests and Peers.arrivals.size == 6 * starts.size
  })
}

test "a run that has to wait sends nothing until its turn, not even for the limit" {
  with_archives(() => {
    first = start_run(slope_job)
    expect becomes_true(1s, () => Peers.arrivals.size > 0)
    since = checkpoint()
    second = start_run(slope_job)

    wait(1s)
    expect first.exit_code() is none and since.outgoing_calls("GET /limit") == []
    expect second.stderr() == "contours: waiting for another run to finish with this archive\n"
    expect_whole_map(result_of(second))
    expect since.outgoing_calls("GET /limit").size == 1
  })
}

test "a run waits for its turn however long that takes, and says so just once" {
  with_archives(() => {
    Peers.set_limit(10, 50s)
    runs = List.filled_by(2, _ => start_run(slope_job))
    for_room = "contours: waiting 50s, because the archive's limit is used up\n"
    for_turn = "contours: waiting for another run to finish with this archive\n"
    expect runs.map(run => result_of(run).stderr).sorted()
      == [for_room.repeat(3) + summary(40), for_turn + for_room.repeat(4) + summary(40)]
  })
}

test "runs with the same home take turns, whatever other folders their settings name" {
  with_archives(() => {
    runs = ["", "XDG_STATE_HOME=/state"].map(
      setting => start_command("{setting} --archive {peer_address("archive")} {slope_job}")
    )
    for run in runs { expect_whole_map(result_of(run)) }
    expect Peers.busiest_window() == 10
  })
}

test "a run with nowhere to keep track of turns warns, and goes on" {
  home = each("", "/a_file")
  with_archives(() => {
    write_file("/a_file", "")
    run = run_command("HOME={home} --archive {peer_address("archive")} {slope_job}")
    expect_whole_map(run)
    expect run.stderr.starts_with("contours: can't keep track of turns")
    expect run.stderr.lines().size == 2 and Peers.busiest_window() == 10
  })
}

test "a run that can't get the limit exits with 1 at once, and doesn't hold up the next" {
  with_archives(() => {
    _ = peer_address("archive")
    set_peer("archive", :down)
    for (path, job) in [
      ("", slope_job),
      ("", slope_job),
      ("/surveys/2026/", "--area 0 0 320 320 --smallest-tile 20 104"),
    ] {
      run = start_run(job, path: path)
      expect run.wait_for_exit(100ms) == 1 and run.stdout() == ""
      expect run.stderr().starts_with("contours: can't get the archive's limit: ")
    }
  })
}
