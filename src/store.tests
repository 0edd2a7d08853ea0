import system { FakeDisk }
import ./levels { Elevation }

with Fs, Disk, FileInfo, FileControl = FakeDisk.new()

const tile = Tile { x: -80, y: 0, size: 80 }
const other_tile = Tile { x: 0, y: -80, size: 80 }
const slope: Readings = List.filled_by(121, i => if i == 7 { none } else { i - 60 })

fn store_for(address: Url) -> TileFolder { open("maps/tiles", web.site(address)) }

fn path_of(store: TileFolder, wanted: Tile) -> Text { "maps/tiles/{store.file_name(wanted)}" }

test "a saved tile is loaded as it was, and as no other tile" (first: List<Elevation?>) {
  readings: Readings = List.filled_by(121, i => if i < first.size { first[i] } else { -10_000_000 })
  with Store = store_for("http://a.example") { _ = Store.save(tile, readings) }
  with Store = store_for("http://a.example") {
    expect Store.load(tile) == :saved(readings)
    expect Store.load(other_tile) == :missing and Store.load(Tile { ..tile, size: 40 }) == :missing
  }

  expect Reports.add never called
}

fn shares_tiles(a: Url, b: Url) -> Bool { archive_id(web.site(a)) == archive_id(web.site(b)) }

test "addresses only share tiles if they have the same scheme, host, port, path and query" {
  expect shares_tiles("http://a.example", "http://A.Example:80/")
  expect shares_tiles("http://a.example/north?key=1", "http://a.example/north/?key=1")

  addresses: List<Url> = [
    "http://a.example",
    "https://a.example:80",
    "http://b.example",
    "http://a.example:81",
    "http://a.example/north",
    "http://a.example/North",
    "http://a.example/north//",
    "http://a.example/north/tile",
    "http://a.example?north",
    "http://a.example/north?key=1",
    "http://a.example/north?key=1/",
    "http://a.example/north?key=2",
  ]
  for i, a in addresses {
    for b in addresses[..i] { expect not shares_tiles(a, b) }
  }
}

test "a file that's cut short, added to or changed in any bit isn't a tile" {
  sound = encode("name", slope).into_bytes()
  expect decode("name", sound) == slope and decode("name", sound + ['\n']) is none
  for at in 0..sound.size {
    expect decode("name", sound[..at]) is none
    for bit in 0..8 {
      var changed = copy sound
      changed[at] ^= u8(1) << bit
      expect decode("name", changed) is none
    }
  }
}

test "a damaged tile gets one warning, and can be saved afresh" {
  var store = store_for("http://a.example")
  Fs.files[path_of(store, tile)] = each(
    List<u8>(),
    List.filled(10_000, u8('0')),
    encode(store.file_name(other_tile), slope).into_bytes(),
    encode(store_for("http://b.example").file_name(tile), slope).into_bytes(),
  )
  with Store = edit store {
    expect Store.load(tile) == :missing and Store.load(tile) == :missing
    _ = Store.save(tile, slope)
    expect Store.load(tile) == :saved(slope)
  }

  expect Reports.add.calls.size == 1
}

test "tiles that can't be read get one warning in all" {
  var store = store_for("http://a.example")
  Fs.denied = [path_of(store, tile), path_of(store, other_tile)]
  with Store = edit store {
    expect Store.load(tile) == :missing and Store.load(other_tile) == :missing
  }

  expect Reports.add.calls.size == 1
}

test "tiles that can't be saved get one warning in all, and later ones are still saved" {
  with Store = store_for("http://a.example") {
    Fs.free_bytes = 0
    for unlucky in [tile, other_tile] { _ = Store.save(unlucky, slope) }
    Fs.free_bytes = 1_000_000
    _ = Store.save(other_tile, slope)
    expect Store.load(tile) == :missing and Store.load(other_tile) == :saved(slope)
  }

  expect Reports.add.calls.size == 1
}

test "a folder that can't be synced can still be read" {
  with Store = store_for("http://a.example") { _ = Store.save(tile, slope) }
  Fs.failing_syncs = 99
  with Store = store_for("http://a.example") { expect Store.load(tile) == :saved(slope) }
}

test "with no folder, nothing is saved" {
  with Store = open(none, web.site("http://a.example")) {
    _ = Store.save(tile, slope)
    expect Store.load(tile) == :missing and Fs.files.is_empty()
  }
}
