import ./terrain { Terrain }
import ./tiles { Area, Tile }

// The area is one cell, with its south-west corner at 30 cm and the others at 0.
fn written(levels: Levels, notes: [Note]) -> (Text, Int) {
  var terrain = Terrain(Area { west: -1, south: 2, east: 0, north: 3 }, 10), text = ""
  terrain.add(Tile { x: -1, y: 2, size: 10 }, List.filled_by(121, i => if i == 0 { 30 } else { 0 }))
  survey = Survey { terrain, notes: copy notes, request_count: 1, reused_count: 0 }
  count = write(survey, levels, none, bytes => text.add(bytes.utf8_lossy()))
  _ = json.parse(text)
  (text, count)
}

test "segments and notes are written in metres" {
  note = Note { tile: Tile { x: -1, y: 2, size: 10 }, reason: :no_data }
  (text, count) = written([10], [note])
  expect count == 1
  expect text.lines() == [
    `{"type":"FeatureCollection","features":[`,
    `{"type":"Feature","properties":{"level_cm":10},"geometry":{"type":"LineString","coordinates":[[-0.33,2.00],[-1.00,2.67]]}},`,
    `{"type":"Feature","properties":{"reason":"no_data","note":"The archive has no elevation for some points, so contours may have gaps."},"geometry":{"type":"Polygon","coordinates":[[[-1.00,2.00],[9.00,2.00],[9.00,12.00],[-1.00,12.00],[-1.00,2.00]]]}}`,
    `]}`,
  ]
}

test "a level that misses the ground, or only touches a peak, draws nothing" {
  expect written([each(30, 99)], []) == (`{"type":"FeatureCollection","features":[` + "\n]\}\n", 0)
}
