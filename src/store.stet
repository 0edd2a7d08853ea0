// Keeps tiles between runs, in a folder that may serve several archives.
//
// Each tile has a file of its own, which is written whole and then renamed, so runs can share the
// folder with no lock. Its first line is a checksum of its name and of the JSON that follows.
import codec
import io
import json { Json }
import sha256
import web
import ./addresses { origin }
import ./reports { Reports }
import ./survey { Store }
import ./terrain { Readings }
import ./tiles { Tile }

// A sound file is never a third of this.
const max_file_bytes = 4096

data SavedTile { elevations: Readings }
SavedTile is Json { is_saved = true }

// A run warns of each of these once.
type Problem = damaged(Tile) | cannot_read | cannot_save

// `folder` is none if the run has no store.
pub type TileFolder { folder: Path?, archive_id: Text, warned: Set<Problem> = Set() }

// Makes the folder if it's missing.
pub fn open(folder: Path?, site: web.Site) -> TileFolder {
  if folder is some(path) {
    // This also syncs a folder that's already there, which can fail if it's read-only.
    io.make_folders(path) catch e {
      if io.stat(path)?.kind != :folder { fail e }
    }
  }

  TileFolder { folder, archive_id: archive_id(site) }
}

pub TileFolder is Store {
  fn load(edit self, tile: Tile) -> Store.load {
    folder = @folder else return :missing
    name = @file_name(tile)
    contents = io.read("{folder}/{name}", max_file_bytes) catch e {
      match e.reason {
        :missing | :not_folder | :is_folder => {}
        :too_large => @warn_of_damage(tile)
        else => @warn(:cannot_read, "contours: tiles that can't be read count as not saved: {e}")
      }

      return :missing
    }

    if decode(name, contents) is some(readings) { return :saved(readings) }
    @warn_of_damage(tile)
    :missing
  }

  fn save(edit self, tile: Tile, readings: Readings) -> Store.save {
    folder = @folder else return :done
    name = @file_name(tile)
    io.save("{folder}/{name}", encode(name, readings)) catch e {
      @warn(:cannot_save, "contours: can't save a tile, so a later run may request it again: {e}")
    }

    :done
  }
}

fn TileFolder.warn_of_damage(edit self, tile: Tile) {
  @warn(
    :damaged(tile),
    "contours: the saved {tile.size} m tile at {tile.x}, {tile.y} is damaged, so it counts as not saved",
  )
}

fn TileFolder.warn(edit self, problem: Problem, message: LogLine) {
  if @warned.has(problem) { return }
  @warned.add(problem)
  Reports.add(message)
}

fn TileFolder.file_name(self, tile: Tile) -> Text { "{@archive_id}_{tile.x}_{tile.y}_{tile.size}" }

// This is a hash because the address may hold a key.
fn archive_id(site: web.Site) -> Text {
  // A request's address starts with the archive's path, less a trailing slash.
  address = site.address_of("/tile") else panic("a call may have this path")
  parts = Url.raw_parts(address) else panic("a call's address is a URL")
  codec.hex(sha256.sha256("{origin(site)}{parts.path}?{site.own_query()}"))
}

fn encode(name: Str, readings: Readings) -> Text {
  body = json.encode(SavedTile { elevations: readings }) + "\n"
  "{checksum(name, body)}\n{body}"
}

fn decode(name: Str, contents: [u8]) -> Readings? {
  (first_line, some(body)) = contents.cut('\n') else return none
  if first_line != checksum(name, body).bytes { return none }
  saved = json.decode_saved<SavedTile>(body) catch _ { return none }
  saved.elevations
}

// It covers the name so that a file which is copied over another isn't taken for that tile.
fn checksum(name: Str, body: [u8]) -> Text { codec.hex(sha256.sha256(concat([name, "\n", body]))) }
