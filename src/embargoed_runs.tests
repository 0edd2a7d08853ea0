// Whole runs that follow one which got a Retry-After.
import file_details
import unix
import server/scenarios { Peers, becomes_true, checkpoint, main_host, move_clock, wait, write_file }
import ./fake_archives { Answer, Archives, Refusal, refused }
import ./runs {
  Digit, Ending, expect_whole_map, result_of, short_job, slope_job, start_run, with_archives,
}

with scenarios, Peers = Archives()

fn waiting(seconds: Int) -> Text {
  "contours: waiting {seconds}s, because the archive sent an earlier run a Retry-After\n"
}

// Runs a job whose only request gets a 429.
fn be_refused(retry_after: Int) {
  Peers.answer_in_order([refused(429, retry_after)])
  expect start_run("{short_job} --max-requests 1").wait_for_exit(1s) == 3
}

// Starts a run, and checks that it waits this long and no longer before it asks for the limit.
fn expect_next_run_to_wait(seconds: Int) -> Text {
  since = checkpoint()
  run = start_run(short_job)
  wait(1s * seconds - 500ms)
  expect since.outgoing_calls("GET") == []
  said = run.stderr()
  expect run.wait_for_exit(1s) == 0
  said
}

test "the next run waits out a Retry-After, unless it has nothing to request from that archive" {
  with_archives(() => {
    Peers.set_limit(1000, 500ms)
    Peers.answer_in_order(List.filled(39, Answer.served) + [refused(429, retry_after: 15)])
    expect start_run(slope_job).wait_for_exit(1s) == 3

    second = start_run(slope_job)
    expect start_run("{slope_job} --max-requests 0").wait_for_exit(100ms) == 3
    expect start_run(slope_job, archive: "other").wait_for_exit(1s) == 0
    expect second.stderr() == waiting(15)

    since = checkpoint()
    wait(Peers.arrivals[39].at + 15s - Clock.monotonic())
    expect since.outgoing_calls("GET") == [] and Peers.tiles_at("archive").size == 40
    expect second.wait_for_exit(1s) == 0
    expect_whole_map(result_of(second))
    expect start_run(slope_job).wait_for_exit(1s) == 0
  })
}

test "only what's left of a Retry-After is waited out, and a day at most" {
  (retry_after, passed, left) = each((60, 20s, 40), (999_999, 23h, 3600))
  with_archives(() => {
    be_refused(retry_after)
    wait(passed)
    expect expect_next_run_to_wait(left) == waiting(left)
  })
}

test "a stopped run's Retry-After is waited out together with its last request" {
  signal = each(unix.SignalKind.int, :kill)
  (retry_after, longest) = each((15, 30), (45, 45))
  status = each(429, 503)
  with_archives(() => {
    Peers.answer_in_order([refused(status, retry_after)])
    first = start_run(short_job)
    wait(200ms)
    first.signal(signal)

    said = expect_next_run_to_wait(longest)
    expect said.starts_with(waiting(retry_after)) and said.contains("an earlier run was stopped")
  })
}

test "with the date set back, runs wait as long as the archive asked, and just once in all" {
  with_archives(() => {
    be_refused(100)
    move_clock(-24h * 365)
    stopped = start_run(short_job)
    wait(60s)
    expect stopped.stderr() == waiting(100)
    stopped.signal(:int)

    expect expect_next_run_to_wait(40).starts_with(waiting(40))
    move_clock(-1h)
    expect start_run(short_job).wait_for_exit(1s) == 0
  })
}

test "a Retry-After that its own run has waited out is over, whatever the date" {
  with_archives(() => {
    Peers.answer_in_order([refused(429, retry_after: 60)])
    expect result_of(start_run(short_job)).exit_code == 3
    move_clock(-1h)
    expect start_run(short_job).wait_for_exit(1s) == 0
  })
}

test "a Retry-After in the reply for the limit is waited out too" {
  with_archives(() => {
    Peers.refuse_limit(Refusal { status: each(429, 503), retry_after: 20 })
    expect start_run(short_job).wait_for_exit(100ms) == 1
    expect expect_next_run_to_wait(20) == waiting(20)
  })
}

test "the limit's Retry-After is waited out even if the body of that reply breaks off" {
  with_archives(() => {
    Peers.refuse_limit(Refusal { status: 429, retry_after: 15, breaks_off: true })
    first = start_run(slope_job)
    expect first.wait_for_exit(100ms) == 1 and first.stdout() == ""
    expect expect_next_run_to_wait(15) == waiting(15) and Peers.unwelcome_count == 0
  })
}

test "other replies don't hold up the next run" {
  (status, retry_after) = each<(Int, Int?)>((429, none), (429, 0), (403, 60), (404, 60))
  with_archives(() => {
    Peers.answer_in_order([refused(status, retry_after)])
    expect start_run("{short_job} --max-requests 1").wait_for_exit(1s) == 3
    expect start_run(short_job).wait_for_exit(1s) == 0
  })
}

test "a damaged record of a Retry-After gets one warning" {
  with_archives(() => {
    be_refused(60)
    paths = main_host().edit_disk(disk => disk.files.keys())
    write_file(
      paths.first_where(path => path.ends_with(".retry-after")) else panic("it's saved"),
      "?",
    )

    run = result_of(start_run(short_job))
    expect run.exit_code == 0 and run.stderr.contains("this run may ignore a Retry-After")
    expect result_of(start_run(short_job)).stderr.lines().size == 1
  })
}

test "a run that can't save a Retry-After warns, and still keeps to it" {
  with_archives(() => {
    expect result_of(start_run(short_job)).exit_code == 0
    main_host().run_function(() => file_details.chmod("/home/ann/.local/state/contours", 0o500))
    Peers.answer_in_order([refused(429, retry_after: 60)])

    run = result_of(start_run(short_job))
    expect run.exit_code == 3 and run.stderr.contains("the next run may ignore a Retry-After")
    expect Peers.unwelcome_count == 0
  })
}

type Target = limit | first_tile | last_tile

// A run that asks for the limit and two tiles, and is refused one of them. The run may then be
// stopped or left to overlap the next, and the date may be set back. Times are in tens of seconds.
data Attempt {
  refused: Target,
  is_503: Bool,
  retry_after: Digit,
  lasts: Digit,
  ending: Ending,
  date_set_back: Digit,
}

type Attempts = List<Attempt> where it.size <= 3

test "however runs overlap or stop, nothing is sent during a Retry-After, and it then ends" (
  attempts: Attempts,
) {
  with_archives(() => {
    runs = attempts.map(attempt => {
      refusal = Refusal {
        status: if attempt.is_503 { 503 } else { 429 },
        retry_after: 10 * attempt.retry_after,
      }

      match attempt.refused {
        :limit => Peers.refuse_limit(refusal)
        :first_tile => Peers.answer_in_order([:refused(refusal)])
        :last_tile => Peers.answer_in_order([:served, :refused(refusal)])
      }

      run = start_run("{short_job} --max-requests 2")
      wait(10s * attempt.lasts + 1.7s)
      attempt.ending.apply_to(run)
      move_clock(-10s * attempt.date_set_back)
      run
    })

    for run in runs { _ = result_of(run) }
    Peers.refuse_limit(none)
    Peers.answer_in_order([])

    // The date can add to a wait, up to the length that the archive asked for.
    longest = 10s * (attempts.map(attempt => attempt.retry_after).max() else 0)
    left = Peers.closed_until - Clock.monotonic() + 10s * attempts.sum(each => each.date_set_back)
    for_stop = if attempts.all(attempt => attempt.ending is :left_running) { 0s } else { 30s }
    expect start_run(short_job).wait_for_exit(max(min(left, longest), for_stop) + 2s) == 0
    expect Peers.unwelcome_count == 0

    move_clock(-1h)
    expect start_run(short_job).wait_for_exit(2s) == 0
  })
}
