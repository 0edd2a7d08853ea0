// Makes one user's runs take turns at an archive. A run only counts its own requests, and learns of
// earlier ones from the archive's `used`, so two at once would each use the whole limit.
//
// Each archive has a file, which is locked for the length of a turn. The system drops the lock when
// a run ends in any way, so a run that's gone can't keep the others out.
//
// The file gets one byte before a turn's first request, and is emptied at that turn's end. So a run
// that finds the byte knows that an earlier one was stopped, without that one having to do anything
// as it went. A turn with no requests leaves the file as it is.
import codec
import io
import settings
import sha256
import web
import ./addresses { origin }
import ./embargo { Embargo }
import ./reports { Reports }
import ./turn_warnings { turn_warning }
import ./waits { longest_lateness, sleep }

// `file` is none unless the turn is held, and `embargo_path` if it never was.
pub type Turn { file: io.File?, embargo_path: Path? = none, has_requests: Bool = false }

// Stands in for a turn that a run hasn't taken, or can't. Ending it does nothing.
pub fn Turn.not_held() -> Turn { Turn { file: none } }

pub fn wait_for_turn(site: web.Site) -> Turn {
  claim if result.file is not none { io.File.lock returned _ }

  lock_turn(site) catch e {
    warn_of_no_turns("{e}")
    Turn.not_held()
  }
}

// Takes over what's left of any Retry-After that an earlier run got.
pub fn Turn.take_over_embargo(self) -> Embargo {
  if @embargo_path is some(path) { Embargo.take_over(path) } else { Embargo.unsaved() }
}

// Call this before contacting the archive.
pub fn Turn.begin_requests(edit self) {
  // The mark is always looked at, and the turn is only kept if it has been dealt with.
  claim if old @file is not none { wait_out_stopped_run called }
  claim if @file is not none { wait_out_stopped_run returned _ }

  file = @file.take() else return
  wait_out_stopped_run(file) catch e { return warn_of_no_turns("{e}") }
  (@file, @has_requests) = (file, true)
}

// Call this once none of the run's requests can still be on its way.
pub fn Turn.end(edit self) {
  file = @file.take() else return
  if not @has_requests { return }
  set_mark(file, false) catch e { Reports.add(turn_warning(:needless_wait, "{e}")) }
}

fn warn_of_no_turns(reason: LogLine) { Log.line(turn_warning(:limit_exceeded, reason)) }

fn wait_out_stopped_run(file: io.File) {
  // Requests never begin until a stopped run's last request has had 30 s to arrive.
  claim if succeeds {
    io.File.size returned 0 or any sleep(time) returned _ { time >= 30s }
  }

  // Nor do they begin until it would be noticed that this run was stopped.
  claim if succeeds { last set_mark(_, is_in_use) returned _ and is_in_use }

  // The time counts from now, and not from the stop, because the date may have been changed since.
  if file.size() > 0 {
    Log.line(
      "contours: an earlier run was stopped, so waiting {longest_lateness} for its last request to arrive"
    )
    sleep(longest_lateness)
  }

  set_mark(file, true)
}

// This syncs because a machine can restart sooner than a late request arrives.
fn set_mark(file: io.File, is_in_use: Bool) {
  file.resize(if is_in_use { 1 } else { 0 })
  file.sync()
}

fn lock_turn(site: web.Site) -> Turn {
  // HOME comes first because a user's shells and scheduled jobs agree on it, and not on the others.
  folder = settings.path("HOME/.local/state/contours")
    else settings.path("XDG_STATE_HOME/contours")
    else settings.path("LOCALAPPDATA/contours")
    else fail settings.invalid("HOME", "it isn't set")
  io.make_private_folders(folder)

  file = io.open_to_write("{folder}/{file_name(site)}")
  if not try_lock(file, 0s) {
    Log.line("contours: waiting for another run to finish with this archive")

    // A wait with no end would tell the user, after 10 s, to end the other run.
    while not try_lock(file, 1m) {}
  }

  Turn { file, embargo_path: "{folder}/{file_name(site)}.retry-after" }
}

fn try_lock(file: io.File, wait: Duration) -> Bool {
  file.lock(wait) catch io.Error { reason: :busy, .. } { return false }
  true
}

// It's a hash because a host's name can be too long for a file's.
fn file_name(site: web.Site) -> Text { codec.hex(sha256.sha256(origin(site))) }
