// The archive is a scripted server on a simulated network, which notes when each request arrives.
import client
import fake_net { ConnectOutcome }
import gzip
import test_peers { Step, response_steps, with_peers }

with fake_net, Http = client.new_pool(quiet: true)

data Arrival { at_ms: Int, path: Text }
data Exchange { delivered: List<Bool>, arrivals: List<Arrival> }

const three_a_second = `{"requests":3,"window_ms":1000,"used":0}`
const connects = ConnectOutcome.delay(0)

fn tile_body(count: Int, item: Str) -> Text {
  `{"elevations":[` + List.filled_by(count, _ => "{item}").join(",") + "]}"
}

fn good_reply(after_ms: Int) -> List<Step> { response_steps(after_ms, 200, tile_body(121, "5")) }

// Fetches `count` tiles in a row. `answer` gets the number of each request for a tile, from 0.
// `dials` says what becomes of each dial, after the one for the limit.
fn exchange(
  limit: Str,
  count: Int,
  dials: [ConnectOutcome] = [],
  answer: fn(Int) -> List<Step>,
) -> Exchange {
  site = web.site("http://archive:80")
  var arrivals = List<Arrival>()
  outcome = with_peers(
    25h,
    [test_peers.Server { port: 80, dials: [connects] + dials + [connects] }],
    [],
    (event, received) => {
      request = test_peers.read_http_message(edit received) else return []
      path = request.words().get(1) else panic("a request has a path")
      if path == "/limit" { return response_steps(5, 200, limit) }
      arrivals.push(Arrival { at_ms: event.at_ms, path })
      answer(arrivals.size - 1)
    },
    () => fetch_tiles(site, count),
  )

  Exchange { delivered: outcome.result else panic("no pause is longer than a day"), arrivals }
}

fn fetch_tiles(site: web.Site, count: Int) -> List<Bool> {
  var archive = connect(site, Embargo.unsaved()) catch _ { return [] }
  with Archive = edit archive {
    List.filled_by(count, i => Archive.fetch(Tile { x: i * 8, y: -16, size: 8 }) is :delivered(_))
  }
}

fn Exchange.gap_ms(self) -> Int { @arrivals[1].at_ms - @arrivals[0].at_ms }

test "a tile is named by its corner and size, and may have points that weren't surveyed" {
  seen = exchange(three_a_second, 2, _ => response_steps(5, 200, tile_body(121, "null")))
  expect seen.delivered == [true, true]
  expect seen.arrivals.map(arrival => arrival.path)
    == ["/tile?x=0&y=-16&size=8", "/tile?x=8&y=-16&size=8"]
}

test "the whole of the stated limit is used, and no more" {
  seen = exchange(three_a_second, 30, i => good_reply(i * 7 % 20))
  expect seen.delivered == List.filled(30, true)
  for i in 3..30 {
    expect 1000 < seen.arrivals[i].at_ms - seen.arrivals[i - 3].at_ms < 1100
  }
}

test "a tile isn't requested again when a kept-alive connection drops" {
  body = tile_body(121, "5")
  kept_alive = test_peers.send(5, "HTTP/1.1 200 OK\r\ncontent-length: {body.size}\r\n\r\n{body}")
  drop = Step { action: each(test_peers.Action.close, :reset) }
  seen = exchange(three_a_second, 3, i => if i == 1 { [drop] } else { [kept_alive] })
  expect seen.delivered == [true, false, true] and seen.arrivals.size == 3
}

test "a reply that isn't a tile fails, and still counts toward the limit" {
  bad = each(
    response_steps(5, 404, ""),
    response_steps(5, 302, ""),
    response_steps(5, 200, "<html>"),
    response_steps(5, 200, tile_body(120, "5")),
    response_steps(5, 200, tile_body(121, "10000001")),
  )
  limit = `{"requests":1,"window_ms":1000,"used":0}`
  seen = exchange(limit, 2, i => if i == 0 { bad } else { good_reply(5) })
  expect seen.delivered == [false, true] and seen.arrivals.size == 2
  expect 1000 < seen.gap_ms() < 1100
}

test "a redirect isn't followed, even to a tile that the archive would deliver" {
  status = each(301, 302, 303, 307, 308)
  location = each("/tile?x=0&y=-16&size=8", "/tile?x=99&y=-16&size=8")
  moved = test_peers.send(
    5,
    "HTTP/1.1 {status} Moved\r\nlocation: {location}\r\ncontent-length: 0\r\n\r\n",
  )
  seen = exchange(three_a_second, 3, i => if i == 1 { [moved] } else { good_reply(5) })
  expect seen.delivered == [true, false, true]
  expect seen.arrivals.map(arrival => arrival.path)
    == [0, 8, 16].map(x => "/tile?x={x}&y=-16&size=8")
}

test "a 429 pauses the next tile for a window, or for its Retry-After" {
  (header, pause_ms) = each(("", 1000), ("retry-after: 90\r\n", 90_000))
  busy = test_peers.send(5, "HTTP/1.1 429 Slow Down\r\n{header}content-length: 0\r\n\r\n")
  seen = exchange(three_a_second, 2, i => if i == 0 { [busy] } else { good_reply(5) })
  expect seen.delivered == [false, true] and seen.arrivals.size == 2
  expect pause_ms < seen.gap_ms() < pause_ms + 100
}

test "a request that gets no reply is given time to arrive" {
  seen = exchange(three_a_second, 2, i => if i == 0 { [] } else { good_reply(5) })
  expect seen.delivered == [false, true] and seen.arrivals.size == 2
  expect 59_900 < seen.gap_ms() < 60_100
}

// A reply that promises a longer body than it has breaks off when the connection closes.
fn refusal(status: Int, headers: Str, breaks_off: Bool) -> List<Step> {
  length = if breaks_off { 99 } else { 2 }
  text = "HTTP/1.1 {status} No\r\n{headers}content-length: {length}\r\n\r\nno"
  [test_peers.send(5, text), Step { action: :close }]
}

test "each kind of refusal has its pause, whether or not its body arrives" {
  // The window is longer than the pause for a late request, so that the two can be told apart.
  limit = `{"requests":3,"window_ms":40000,"used":0}`
  retry_after = "retry-after: 90\r\n"
  (status, headers, pause_ms) = each(
    (404, retry_after, 0),
    (499, "", 0),
    (429, "", 40_000),
    (429, "retry-after: 1\r\n", 40_000),
    (429, retry_after, 90_000),
    (429, "retry-after: 999999\r\n", 86_400_000),
    (500, "", 30_000),
    (502, "", 30_000),
    (504, "", 30_000),
    (599, "", 30_000),
    (503, "", 40_000),
    (503, "retry-after: soon\r\n", 40_000),
    (503, "retry-after: 0\r\n", 30_000),
    (503, "retry-after: 1\r\n", 30_000),
    (503, "retry-after: Thu, 01 Jan 1970 00:00:00 GMT\r\n", 30_000),
    (503, "retry-after: 35\r\n", 35_000),
    (503, retry_after, 90_000),
  )
  reply = refusal(status, headers, breaks_off: each(false, true))
  seen = exchange(limit, 2, i => if i == 0 { reply } else { good_reply(5) })
  expect seen.delivered == [false, true] and seen.arrivals.size == 2
  expect pause_ms < seen.gap_ms() < pause_ms + 100
}

test "a 429 pauses the next tile even if its headers are too large to read" {
  reply = refusal(429, "padding: {"x".repeat(300_000)}\r\n", false)
  seen = exchange(three_a_second, 2, i => if i == 0 { reply } else { good_reply(5) })
  expect seen.delivered == [false, true] and 1000 < seen.gap_ms() < 1100
}

test "a request that may arrive late takes up room for a window after that" {
  reply = each(refusal(503, "", false), refusal(504, "", false), [Step { action: :reset }])
  limit = `{"requests":1,"window_ms":1000,"used":0}`
  seen = exchange(limit, 2, i => if i == 0 { reply } else { good_reply(5) })
  expect seen.delivered == [false, true] and seen.arrivals.size == 2
  expect 31_000 < seen.gap_ms() < 31_100
}

test "a tile whose body breaks off fails, even if what arrived is a whole tile" {
  body = tile_body(121, "5")
  cut = test_peers.send(5, "HTTP/1.1 200 OK\r\ncontent-length: {body.size + 1}\r\n\r\n{body}")
  expect exchange(three_a_second, 1, _ => [cut, Step { action: :close }]).delivered == [false]
}

test "no tile is requested unless the archive states a usable limit" {
  limit = each("", "\{}", `{"requests":0,"window_ms":1000,"used":0}`)
  expect exchange(limit, 1, _ => good_reply(5)) == Exchange { delivered: [], arrivals: [] }
}

// If nothing answers, the client dials again every 10 s, until the try's 30 s are up.
table Obstacle  | outcome: ConnectOutcome  | dials_per_try: Int | lasts_ms: Int {
  not_listening | :refused(:not_listening) | 1                  | 0
  unreachable   | :refused(:unreachable)   | 1                  | 0
  lookup_failed | :refused(:lookup_failed) | 1                  | 0
  silence       | :silent                  | 3                  | 30_000
}

// What the archive does once a request reaches it, and how long that holds up the next one.
table Answer | holds_up_ms: Int {
  tile       | 0
  not_found  | 0
  fault      | 30_000
  hang_up    | 30_000
  reset      | 30_000
  nothing    | 60_000
}

fn Answer.steps(self) -> List<Step> {
  match self {
    :tile => good_reply(0)
    :not_found => response_steps(0, 404, "")
    :fault => response_steps(0, 500, "")
    :hang_up => [Step { action: :close }]
    :reset => [Step { action: :reset }]
    :nothing => []
  }
}

// The first `blocked_tries` for a tile meet the obstacle.
data Luck { blocked_tries: Tries, obstacle: Obstacle, answer: Answer }
type Tries = Int where 0 <= it <= 6
type Lucks = List<Luck> where it.size <= 6

test "a tile reaches the archive exactly once if any of six tries connects, and on time" (
  lucks: Lucks,
) {
  var dials = List<ConnectOutcome>()
  var expected = List<Arrival>()
  var answers = List<Answer>()
  var at_ms = 0
  for i, luck in lucks {
    dials.append(
      List.filled(luck.blocked_tries * luck.obstacle.dials_per_try, luck.obstacle.outcome)
    )
    at_ms += [0, 1, 3, 7, 15, 31, 31][luck.blocked_tries] * 1000
    at_ms += luck.blocked_tries * luck.obstacle.lasts_ms
    if luck.blocked_tries == 6 { continue }

    dials.push(connects)
    expected.push(Arrival { at_ms, path: "/tile?x={i * 8}&y=-16&size=8" })
    answers.push(luck.answer)
    at_ms += luck.answer.holds_up_ms
  }

  // There's just room for the tiles, so one would be late if a try that wasn't sent took any.
  limit = `{"requests":6,"window_ms":3600000,"used":0}`
  seen = exchange(limit, lucks.size, dials, i => answers[i].steps())
  expect seen.delivered == lucks.map(luck => luck.blocked_tries < 6 and luck.answer is :tile)
  expect seen.arrivals.map(arrival => arrival.path) == expected.map(arrival => arrival.path)
  for i, arrival in seen.arrivals { expect 0 <= arrival.at_ms - expected[i].at_ms < 100 }
}

fn json_reply(body: Str, is_gzipped: Bool) -> List<Step> {
  if not is_gzipped { return response_steps(0, 200, body) }
  packed = gzip.compress(body)
  head = "HTTP/1.1 200 OK\r\ncontent-encoding: gzip\r\ncontent-length: {packed.size}\r\n\r\n"
  [Step { action: :send(concat([head, packed])) }, Step { action: :close }]
}

// Fetches one tile from an archive that compresses its reply for this path. Returns whether the
// tile was delivered, and each request in lower case.
fn exchange_compressing(path: Str) -> (List<Bool>, List<Text>) {
  site = web.site("http://archive:80")
  var requests = List<Text>()
  outcome = with_peers(
    1m,
    [test_peers.Server { port: 80 }],
    [],
    (_, received) => {
      request = test_peers.read_http_message(edit received) else return []
      requests.push(request.lower_ascii())
      body: Text = if requests.size == 1 { three_a_second } else { tile_body(121, "5") }
      json_reply(body, is_gzipped: request.starts_with("GET {path}"))
    },
    () => fetch_tiles(site, 1),
  )

  (outcome.result else panic("no reply calls for a pause"), requests)
}

test "the reply for the limit may be compressed, and a tile's may not" {
  expect exchange_compressing("/limit").0 == [true]
  expect exchange_compressing("/tile").0 == [false]
}

test "only the request for the limit asks for JSON and for gzip" {
  (_, requests) = exchange_compressing("/limit")
  header = each("accept: application/json", "accept-encoding: gzip")
  expect requests.map(request => request.lines().has(header)) == [true, false]
}

// A scripted server always closes TLS cleanly. So this stands in for the HTTP client, at an https
// archive whose replies end only by the connection closing.
type UnmarkedEnds {}

UnmarkedEnds is web.Http {
  fn send(self, url: Url, _via: web.Route, request: web.Request) -> web.Http.send {
    if not request.allow_close_delimited { return :ok(:truncated(200, :unmarked_end)) }
    body: Text = if Str(url).ends_with("/limit") { three_a_second } else { tile_body(121, "5") }
    :ok(web.reply(200, body))
  }

  forward send_listed, send_public, count_try, new_call, read, write, finish, close, wait_to_retry
  forward socket_headers, accept_socket, run_socket, receive, send_message, unsent_bytes
  forward wait_until_sent, close_socket
}

test "the reply for the limit may leave its end unmarked, and a tile's may not" {
  with Http = UnmarkedEnds {} {
    expect fetch_tiles(web.site("https://archive"), 1) == [false]
  }
}
