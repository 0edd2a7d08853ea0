// The fake archives that whole runs are tested against. They note when each request arrives, and
// fail the test at one that has a wrong address, exceeds the limit or repeats a tile.
import gzip
import json
import sim
import server/scenarios { FakeResponse, PeerRequest, Peers }
import ./tiles { Tile }

// The `ramp` wasn't surveyed in tiles south of y = -1000.
pub type Ground = slope | ramp | steep | flat | shore

// Takes decimetres, and gives centimetres.
fn Ground.elevation(self, decimetres: Int) -> Int {
  metres = decimetres.floor_div(10)
  match self {
    :slope => metres
    :ramp => decimetres
    :steep => metres * 100
    :flat => 104
    :shore => max(0, metres - 104)
  }
}

fn Ground.is_surveyed(self, tile: Tile) -> Bool { self is not :ramp or tile.y >= -1000 }

pub data Arrival { archive: Text, tile: Tile, at: MonotonicTime }

// What an archive does with a request for a tile.
pub type Answer =
  | served
  | altered(Alteration)
  | refused(Refusal)
  | held_up(Duration)  // a gateway answers 504 at once, and the request arrives this much later

pub type Alteration =
  | raised(by: i8)             // adds to every elevation
  | bumped(point: u8, by: i8)  // adds to just one, if the tile has a point with that number
  | blank                      // gives null for every point

fn Alteration.apply(self, point: Int, elevation: Int) -> Int? {
  match self {
    :raised(by) => elevation + by
    :bumped(bumped, by) => if point == bumped { elevation + by } else { elevation }
    :blank => none
  }
}

// `retry_after` is in seconds. A body that `breaks_off` is shorter than its reply promised.
pub data Refusal { status: Int, retry_after: Int? = none, breaks_off: Bool = false }

pub fn refused(status: Int, retry_after: Int? = none) -> Answer {
  :refused(Refusal { status, retry_after })
}

// Each archive states the same limit, and counts its own requests.
pub shared type Archives {
  // How they behave.
  ground: Ground,
  requests: Int,
  window: Duration,
  folders: List<Text> = [""],
  compresses_limit: Bool = false,
  limit_refusal: Refusal? = none,
  answers_by_tile: Map<Tile, Answer> = Map(),
  next_answers: List<Answer> = [],
  next_delay: Duration = 0s,

  // What they've seen.
  pub arrivals: List<Arrival> = [],  // This includes those that are still on their way.
  since_limit: List<Arrival> = [],   // These are each archive's latest run's.
  pub delivered: List<(Tile, List<Int?>)> = [],
  // When the latest Retry-After ends, and how many requests of any kind have come during one.
  pub closed_until: MonotonicTime = MonotonicTime.distant_past(),
  pub unwelcome_count: Int = 0,
}

pub fn Archives.new(
  ground: Ground = :slope,
  requests: Int = 10,
  window: Duration = 500ms,
) -> Archives {
  Archives { ground, requests, window }
}

pub fn Archives.set_ground(edit self, ground: Ground) { @ground = ground }

pub fn Archives.set_limit(edit self, requests: Int, window: Duration) {
  (@requests, @window) = (requests, window)
}

// The archives answer under this path too, which is written as in "surveys/2026".
pub fn Archives.serve_under(edit self, folder: Str) { @folders.push(folder) }

pub fn Archives.compress_limit(edit self) { @compresses_limit = true }

// The next request for the limit gets this refusal.
pub fn Archives.refuse_limit(edit self, refusal: Refusal?) { @limit_refusal = refusal }

// Every request for this tile gets this answer.
pub fn Archives.answer_tile(edit self, tile: Tile, answer: Answer) {
  @answers_by_tile[tile] = answer
}

// The next requests for other tiles get these answers, and later ones are served.
pub fn Archives.answer_in_order(edit self, take answers: List<Answer>) { @next_answers = answers }

// The next tile request takes this long to reach its archive.
pub fn Archives.delay_next(edit self, delay: Duration) { @next_delay = delay }

fn Archives.used(self, archive: Str, now: MonotonicTime) -> Int {
  @arrivals.count(arrival => arrival.archive == archive and 0s <= now - arrival.at <= @window)
}

pub fn Archives.busiest_window(self) -> Int {
  @arrivals.map(arrival => @used(arrival.archive, arrival.at)).max() else 0
}

pub fn Archives.tiles_at(self, archive: Str) -> List<Tile> {
  @arrivals.filter(arrival => arrival.archive == archive).map(arrival => arrival.tile)
}

pub Archives is Peers {
  fn respond(edit self, request: PeerRequest) -> FakeResponse {
    if Clock.monotonic() < @closed_until { @unwelcome_count += 1 }
    name = request.route.last()
    folder = request.route[1..request.route.size - 1].join("/")
    expect request.route[0] == "GET" and @folders.has(folder)
    if name == "limit" { return @respond_for_limit(request.peer) }

    expect name == "tile"
    @respond_for_tile(request)
  }
}

fn Archives.respond_for_limit(edit self, archive: Str) -> FakeResponse {
  @since_limit.retain(arrival => arrival.archive != archive)  // A new run may repeat their tiles.
  if @limit_refusal.take() is some(refusal) { return @refuse(refusal) }

  limit = json.object().put("requests", @requests).put("window_ms", @window.ms())
  body = limit.put("used", @used(archive, Clock.monotonic())).finish()
  if not @compresses_limit { return FakeResponse { body } }
  FakeResponse { headers: [("content-encoding", "gzip")], binary_body: gzip.compress(body) }
}

fn Archives.respond_for_tile(edit self, request: PeerRequest) -> FakeResponse {
  tile = Tile { x: number(request, "x"), y: number(request, "y"), size: number(request, "size") }
  now = Clock.monotonic()  // The date in `request.at` may jump in a simulation.
  expect @used(request.peer, now) < @requests
  expect not @since_limit.any(earlier => earlier.archive == request.peer and earlier.tile == tile)

  answer = @take_answer(tile)
  delay = if answer is :held_up(time) { time } else { replace(edit @next_delay, 0s) }
  arrival = Arrival { archive: request.peer, tile, at: now + delay }
  @arrivals.push(arrival)
  @since_limit.push(arrival)

  if answer is :refused(refusal) { return @refuse(refusal) }
  if answer is :held_up(_) { return FakeResponse { status: 504 } }
  if sim.should_fail("tile", "not_found") { return FakeResponse { status: 404 } }

  // Under /north, the ground is turned so that it rises to the north.
  elevations: List<Int?> = List.filled_by(121, i => {
    if not @ground.is_surveyed(tile) { return none }
    (x, y) = (tile.x * 10 + i % 11 * tile.size, tile.y * 10 + i / 11 * tile.size)
    elevation = @ground.elevation(if request.route.has("north") { y } else { x })
    if answer is :altered(alteration) { alteration.apply(i, elevation) } else { elevation }
  })

  @delivered.push((tile, elevations))
  FakeResponse { body: json.object().put("elevations", elevations).finish(), delay_ms: delay.ms() }
}

fn Archives.take_answer(edit self, tile: Tile) -> Answer {
  if @answers_by_tile.get(tile) is some(answer) { return answer }
  if @next_answers.is_empty() { :served } else { @next_answers.remove(0) }
}

fn Archives.refuse(edit self, refusal: Refusal) -> FakeResponse {
  var response = FakeResponse { status: refusal.status }
  if refusal.breaks_off { response.headers.push(("content-length", "99")) }
  seconds = refusal.retry_after else return response
  if refusal.status is 429 | 503 { @closed_until = Clock.monotonic() + 1s * seconds }
  response.headers.push(("retry-after", "{seconds}"))
  response
}

fn number(request: PeerRequest, name: Str) -> Int {
  request.query.get(name)?.to_int() else panic("a tile's address has whole numbers")
}
