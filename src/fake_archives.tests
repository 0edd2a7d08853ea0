// The fake archives that whole runs are tested against. They note when each request arrives.
import gzip
import json
import server/scenarios { FakeResponse, PeerRequest, Peers }
import ./tiles { Tile }

pub type Ground = slope | steep | flat | shore

// Takes metres, and gives centimetres.
fn Ground.elevation(self, x: Int) -> Int {
  match self {
    :slope => x
    :steep => x * 100
    :flat => 104
    :shore => max(0, x - 104)
  }
}

pub data Arrival { archive: Text, tile: Tile, at: MonotonicTime }

// What an archive does with a request for a tile.
pub type Answer = served | altered(Alteration) | refused(Refusal)

pub type Alteration =
  | raised(by: i8)             // adds to every elevation
  | bumped(point: u8, by: i8)  // adds to just one, if the tile has a point with that number
  | blank                      // gives null for every point

fn Alteration.apply(self, point: Int, elevation: Int) -> Int? {
  match self {
    :raised(by) => elevation + by
    :bumped(bumped, by) => if point == bumped { elevation + by } else { elevation }
    :blank => none
  }
}

// `retry_after` is in seconds. A body that `breaks_off` is shorter than its reply promised.
pub data Refusal { status: Int, retry_after: Int? = none, breaks_off: Bool = false }

pub fn refused(status: Int, retry_after: Int? = none) -> Answer {
  :refused(Refusal { status, retry_after })
}

// Each archive states the same limit, and counts its own requests. None of them enforces it.
pub shared type Archives {
  // How they behave.
  ground: Ground = :slope,
  requests: Int = 10,
  window: Duration = 500ms,
  compresses_limit: Bool = false,
  limit_refusal: Refusal? = none,
  answers_by_tile: Map<Tile, Answer> = Map(),
  next_answers: List<Answer> = [],
  next_delay: Duration = 0s,

  // What they've seen.
  pub arrivals: List<Arrival> = [],  // This includes those that are still on their way.
  pub delivered: List<(Tile, List<Int?>)> = [],
  // When the latest Retry-After ends, and how many requests of any kind have come during one.
  pub closed_until: MonotonicTime = MonotonicTime.distant_past(),
  pub unwelcome_count: Int = 0,
}

pub fn Archives.new() -> Archives { Archives {} }

pub fn Archives.set_ground(edit self, ground: Ground) { @ground = ground }

pub fn Archives.set_limit(edit self, requests: Int, window: Duration) {
  (@requests, @window) = (requests, window)
}

pub fn Archives.compress_limit(edit self) { @compresses_limit = true }

// The next request for the limit gets this refusal.
pub fn Archives.refuse_limit(edit self, refusal: Refusal?) { @limit_refusal = refusal }

// Every request for this tile gets this answer.
pub fn Archives.answer_tile(edit self, tile: Tile, answer: Answer) {
  @answers_by_tile[tile] = answer
}

// The next requests for other tiles get these answers, and later ones are served.
pub fn Archives.answer_in_order(edit self, take answers: List<Answer>) { @next_answers = answers }

// The next tile request takes this long to reach its archive.
pub fn Archives.delay_next(edit self, delay: Duration) { @next_delay = delay }

fn Archives.used(self, archive: Str, now: MonotonicTime) -> Int {
  @arrivals.count(arrival => arrival.archive == archive and 0s <= now - arrival.at <= @window)
}

pub fn Archives.busiest_window(self) -> Int {
  @arrivals.map(arrival => @used(arrival.archive, arrival.at)).max() else 0
}

pub fn Archives.tiles_at(self, archive: Str) -> List<Tile> {
  @arrivals.filter(arrival => arrival.archive == archive).map(arrival => arrival.tile)
}

pub Archives is Peers {
  fn respond(edit self, request: PeerRequest) -> FakeResponse {
    if Clock.monotonic() < @closed_until { @unwelcome_count += 1 }
    if request.route.last() == "limit" { return @respond_for_limit(request.peer) }

    expect request.route.last() == "tile"
    @respond_for_tile(request)
  }
}

fn Archives.respond_for_limit(edit self, archive: Str) -> FakeResponse {
  if @limit_refusal.take() is some(refusal) { return @refuse(refusal) }

  limit = json.object().put("requests", @requests).put("window_ms", @window.ms())
  body = limit.put("used", @used(archive, Clock.monotonic())).finish()
  if not @compresses_limit { return FakeResponse { body } }
  FakeResponse { headers: [("content-encoding", "gzip")], binary_body: gzip.compress(body) }
}

fn Archives.respond_for_tile(edit self, request: PeerRequest) -> FakeResponse {
  tile = Tile { x: number(request, "x"), y: number(request, "y"), size: number(request, "size") }
  delay = replace(edit @next_delay, 0s)
  @arrivals.push(Arrival { archive: request.peer, tile, at: Clock.monotonic() + delay })

  answer = @take_answer(tile)
  if answer is :refused(refusal) { return @refuse(refusal) }

  // Under /north, the ground is turned so that it rises to the north.
  elevations: List<Int?> = List.filled_by(121, i => {
    (x, y) = (tile.x + i % 11 * tile.size / 10, tile.y + i / 11 * tile.size / 10)
    elevation = @ground.elevation(if request.route.has("north") { y } else { x })
    if answer is :altered(alteration) { alteration.apply(i, elevation) } else { elevation }
  })

  @delivered.push((tile, elevations))
  FakeResponse { body: json.object().put("elevations", elevations).finish(), delay_ms: delay.ms() }
}

fn Archives.take_answer(edit self, tile: Tile) -> Answer {
  if @answers_by_tile.get(tile) is some(answer) { return answer }
  if @next_answers.is_empty() { :served } else { @next_answers.remove(0) }
}

fn Archives.refuse(edit self, refusal: Refusal) -> FakeResponse {
  var response = FakeResponse { status: refusal.status }
  if refusal.breaks_off { response.headers.push(("content-length", "99")) }
  seconds = refusal.retry_after else return response
  if refusal.status is 429 | 503 { @closed_until = Clock.monotonic() + 1s * seconds }
  response.headers.push(("retry-after", "{seconds}"))
  response
}

fn number(request: PeerRequest, name: Str) -> Int {
  request.query.get(name)?.to_int() else panic("a tile's address has whole numbers")
}
