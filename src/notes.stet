// The notes on a map, which say where refinement had to stop, and why.
import ./tiles { Tile }

// `lacks_tile` says that the archive didn't deliver a tile that was needed.
pub table Reason | lacks_tile: Bool | explanation: Str {
  smallest_size  | false            | "Long edges still straddle a level at the smallest tile size."
  on_level       | false            | "Points lie exactly on a level, so contours may be coarse or missing. Try a level 1 cm off."
  no_data        | false            | "The archive has no elevation for some points, so contours may have gaps."
  request_failed | true             | "The request for this tile failed, so contours are coarse or missing."
  not_requested  | true             | "The archive kept failing, so this tile wasn't requested."
  over_budget    | true             | "The run's requests were used up, so this tile wasn't requested."
}

pub data Note { tile: Tile, reason: Reason }
