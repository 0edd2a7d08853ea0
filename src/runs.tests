// Helpers for tests of whole runs, which run the real main on a simulated disk, network and clock.
// The tests are in main.tests and *_runs.tests, and the archives in fake_archives.tests.
import server/scenarios { CommandResult, HostProcess, peer_address, power_loss, start_command }
import ./main

// On the archives' usual ground, this takes 40 tiles, and prints 320 segments and no notes.
pub const slope_job = "--area 0 0 320 320 --smallest-tile 20 --long-edge 3 101"

// Four coarse tiles in a row, and two more where the contour crosses them.
pub const short_job = "--area 0 0 320 4 --smallest-tile 20 --long-edge 3 101"

// Small numbers for tests to draw.
pub type Few = Int where 1 <= it <= 4
pub type Digit = Int where 0 <= it <= 9

// What may be done to a run that's under way. A power cut stops every other run too.
pub type Ending = interrupted | killed | power_cut | left_running

pub fn Ending.apply_to(self, run: HostProcess) {
  match self {
    :interrupted => run.signal(:int)
    :killed => run.signal(:kill)
    :power_cut => power_loss()
    :left_running => {}
  }
}

pub fn with_archives(scene: fn()) {
  scenarios.run(main.main, autostart: false, settings: ["HOME=/home/ann"], scene)
}

// `path` follows the archive's port in its address.
pub fn start_run(job: Str, archive: Str = "archive", path: Str = "") -> HostProcess {
  start_command("--archive {peer_address(archive)}{path} {job}")
}

pub fn result_of(run: HostProcess) -> CommandResult {
  exit_code = run.wait_for_exit(10m) else panic("the run never ended")
  CommandResult { exit_code, stdout: run.stdout(), stderr: run.stderr() }
}

pub fn expect_whole_map(run: CommandResult) {
  expect run.exit_code == 0
  expect run.stdout.count("LineString") == 320 and run.stdout.count("Polygon") == 0
}
