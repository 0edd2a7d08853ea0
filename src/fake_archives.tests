// The fake archives that whole runs are tested against. They note when each request arrives.
import gzip
import json
import server/scenarios { FakeResponse, PeerRequest, Peers }
import ./tiles { Tile }

pub type Ground = slope | steep | flat | shore

// Takes metres, and gives centimetres.
fn Ground.elevation(self, x: Int) -> Int {
  match self {
    :slope => x
    :steep => x * 100
    :flat => 104
    :shore => max(0, x - 104)
  }
}

pub data Arrival { archive: Text, tile: Tile, at: MonotonicTime }

// What an archive does with a request for a tile.
pub type Answer =
  | raised(by: i8)             // adds to every elevation
  | bumped(point: u8, by: i8)  // adds to just one, if the tile has a point with that number
  | blank                      // gives null for every point

// `retry_after` is in seconds. A body that `breaks_off` is shorter than its reply promised.
pub data Refusal { status: Int, retry_after: Int? = none, breaks_off: Bool = false }

// Each archive states the same limit, and counts its own requests. None of them enforces it.
pub shared type Archives {
  ground: Ground = :slope,
  requests: Int = 10,
  window: Duration = 500ms,
  pub arrivals: List<Arrival> = [],  // This includes those that are still on their way.
  pub delivered: List<(Tile, List<Int?>)> = [],
  next_delay: Duration = 0s,
  refused: Tile? = none,
  answers: List<Answer> = [],
  refusals: List<Refusal?> = [],
  sea: Refusal? = none,
  limit_refusal: Refusal? = none,
  compresses_limit: Bool = false,
  // When the latest Retry-After ends, and how many requests of any kind have come during one.
  pub closed_until: MonotonicTime = MonotonicTime.distant_past(),
  pub unwelcome_count: Int = 0,
}

pub fn Archives.new() -> Archives { Archives {} }

pub fn Archives.set_limit(edit self, requests: Int, window: Duration) {
  (@requests, @window) = (requests, window)
}

pub fn Archives.set_ground(edit self, ground: Ground) { @ground = ground }

// The next request for the limit gets this refusal.
pub fn Archives.refuse_limit(edit self, refusal: Refusal?) { @limit_refusal = refusal }

fn Archives.send_refusal(edit self, refusal: Refusal) -> FakeResponse {
  var response = FakeResponse { status: refusal.status }
  if refusal.breaks_off { response.headers.push(("content-length", "99")) }
  seconds = refusal.retry_after else return response
  if refusal.status is 429 | 503 { @closed_until = Clock.monotonic() + 1s * seconds }
  response.headers.push(("retry-after", "{seconds}"))
  response
}

pub fn Archives.compress_limit(edit self) { @compresses_limit = true }

// The next requests for tiles get these refusals, or for a none, their tile.
pub fn Archives.refuse_next(edit self, take refusals: List<Refusal?>) { @refusals = refusals }

// The archives refuse every tile whose y is under 160.
pub fn Archives.flood_south(edit self, refusal: Refusal) { @sea = refusal }

// The next requests for tiles get these answers, and later ones get the ground as it is.
pub fn Archives.answer_with(edit self, take answers: List<Answer>) { @answers = answers }

// The archives answer 404 for this tile.
pub fn Archives.refuse(edit self, tile: Tile?) { @refused = tile }

// The next tile request takes this long to reach its archive.
pub fn Archives.delay_next(edit self, delay: Duration) { @next_delay = delay }

fn Archives.used(self, archive: Str, now: MonotonicTime) -> Int {
  @arrivals.count(arrival => arrival.archive == archive and 0s <= now - arrival.at <= @window)
}

pub fn Archives.busiest_window(self) -> Int {
  @arrivals.map(arrival => @used(arrival.archive, arrival.at)).max() else 0
}

pub fn Archives.tiles_at(self, archive: Str) -> List<Tile> {
  @arrivals.filter(arrival => arrival.archive == archive).map(arrival => arrival.tile)
}

pub Archives is Peers {
  fn respond(edit self, request: PeerRequest) -> FakeResponse {
    now = Clock.monotonic()
    if now < @closed_until { @unwelcome_count += 1 }
    if request.route.last() == "limit" {
      if @limit_refusal.take() is some(refusal) { return @send_refusal(refusal) }
      limit = json.object().put("requests", @requests).put("window_ms", @window.ms())
      body = limit.put("used", @used(request.peer, now)).finish()
      if not @compresses_limit { return FakeResponse { body } }
      return FakeResponse {
        headers: [("content-encoding", "gzip")],
        binary_body: gzip.compress(body),
      }
    }

    expect request.route.last() == "tile"
    tile = Tile { x: number(request, "x"), y: number(request, "y"), size: number(request, "size") }
    delay = replace(edit @next_delay, 0s)
    @arrivals.push(Arrival { archive: request.peer, tile, at: now + delay })
    if @refused == tile { return FakeResponse { status: 404 } }
    if tile.y < 160 and @sea is some(refusal) { return @send_refusal(refusal) }
    if not @refusals.is_empty() and @refusals.remove(0) is some(refusal) {
      return @send_refusal(refusal)
    }

    answer = if @answers.is_empty() { Answer.raised(0) } else { @answers.remove(0) }

    // Under /north, the ground is turned so that it rises to the north.
    elevations: List<Int?> = List.filled_by(121, i => {
      (x, y) = (tile.x + i % 11 * tile.size / 10, tile.y + i / 11 * tile.size / 10)
      elevation = @ground.elevation(if request.route.has("north") { y } else { x })
      match answer {
        :raised(by) => elevation + by
        :bumped(point, by) => if i == point { elevation + by } else { elevation }
        :blank => none
      }
    })

    @delivered.push((tile, elevations))
    FakeResponse {
      body: json.object().put("elevations", elevations).finish(),
      delay_ms: delay.ms(),
    }
  }
}

fn number(request: PeerRequest, name: Str) -> Int {
  request.query.get(name)?.to_int() else panic("a tile's address has whole numbers")
}
