// Helpers for runs that draw from a store which an earlier version of the program filled.
//
// The hash in each file's name, and the checksums that callers pass, are pasted from files that it
// saved. They pin the store's format, so don't work them out with src/store.stet. If they stop
// matching, users' stores can no longer be read.
import json
import server/scenarios { CommandResult, run_command, write_file }

const archive_address = "http://127.0.0.1:8000"
const archive_hash = "41ec22d17b75be3371b40134aba2489203cedbcd6f52ce30c996104af6cb2538"

// `tile` is its x, y and size, as in "0_-20_20".
pub fn save_tile(tile: Str, elevations: List<Int?>, checksum: Str) {
  body = json.object().put("elevations", elevations).finish()
  write_file("tiles/{archive_hash}_{tile}", "{checksum}\n{body}\n")
}

// Returns the elevations of a tile that rises to the east.
pub fn rising(from: Int, step: Int) -> List<Int?> { List.filled_by(121, i => from + i % 11 * step) }

// Draws from the saved tiles alone. `path` follows the archive's port in its address.
pub fn run_offline(job: Str, path: Str = "") -> CommandResult {
  run_command(
    "--archive {archive_address}{path} --smallest-tile 20 --store tiles --max-requests 0 {job}"
  )
}
