// The survey archive's HTTP interface, which README.md describes.
import json { Json }
import web
import ./embargo { Embargo, longest_retry_after }
import ./pace { Pace, StatedLimit }
import ./reports { Reports }
import ./survey { Archive }
import ./terrain { Readings }
import ./tiles { Tile }
import ./waits { longest_lateness, sleep }

const timeout = 30s
const pauses_between_tries = [1s, 2s, 4s, 8s, 16s]

// What every request needs.
const any_request = web.Request {
  truncate_body: true,  // This keeps the Retry-After of a refusal whose body breaks off.
}

// A tile's reply can't be compressed, and over https it has to mark its own end. README.md tells
// users of both limits.
const tile_request = any_request

// The limit is asked for as `web.Client.get_json` would ask, so that any JSON service can answer.
// That call can't be used, because it hides a refusal's Retry-After.
const limit_request = web.Request {
  ..any_request,
  headers: [("accept", "application/json")],  // An archive may have other formats.
  allow_close_delimited: true,  // This is safe, since JSON that's cut short doesn't parse.
  decompress: true,  // This asks for gzip, and undoes it.
}

pub type HttpArchive { api: web.Client, pace: Pace, embargo: Embargo }
  // The client would send a GET again by itself if it had a `retry`, or if a reused connection
  // closed. Either would request a tile twice, and without counting it.
  claim @api.retry is none and never_reuses_connections(@api.network)

spec fn never_reuses_connections(network: web.Network?) -> Bool {
  network is some(settings) and settings.reuse is some(:never) and settings.channel is none
}

data TileReply is Json { elevations: Readings }

// A 429 or a 503, by which the archive asks to be left alone. It leads to two waits, which run at
// the same time and are never added together:
// - The Pace's pause is for this run's next tile. It may be longer than the Retry-After, and it's
//   the one that the user is told of.
// - The Embargo is for later runs, so it's saved, and lasts just as long as the Retry-After. If
//   this run goes on, its pause has covered the embargo, and waiting that out only clears it away.
//
// A refused request for the limit ends the run, so it only leads to the second.
data Overload { status: u16, retry_after: Duration? }

// Waits out the embargo, and asks the archive for its limit.
pub fn connect(site: web.Site, take embargo: Embargo) -> HttpArchive {
  claim web.Http.send.calls.size <= 1
  claim if succeeds {
    last web.Response.parse_json<StatedLimit> returned stated
      and result.pace.history.stated == stated
  }

  claim never uses web.Http except [send]

  api = web.Client { site, timeout, network: web.Network { reuse: :never } }
  (outcome, _) = send(api, "/limit", limit_request, edit embargo)
  stated = outcome.require_success(limit_request).parse_json<StatedLimit>()
  HttpArchive { api, pace: Pace(stated), embargo }
}

pub HttpArchive is Archive {
  fn fetch(edit self, tile: Tile) -> Archive.fetch {
    // Once a request may have been sent, it's never repeated.
    claim before web.Client.send(_, _, _) {
      every web.Client.send(_, _, _) returned earlier { earlier is :not_sent(_) }
    }

    claim never uses web.Http except [HttpArchive.try_request]

    // A run's cap leaves out a tile that's `unsent`, so nothing may have been sent for one.
    claim if result is :unsent {
      every web.Client.send(_, _, _) returned reply { reply is :not_sent(_) }
    }

    // The request joins the same history as the earlier ones, which Pace keeps within the limit.
    claim @pace.history.follows(
      (old @pace).history,
      if any web.Client.send(_, _, _) returned reply { reply is not :not_sent(_) } { 1 } else { 0 },
    )

    // A pause is never cut short.
    claim @pace.resumes_at >= (old @pace).resumes_at

    // This may be the last tile, so nothing is written to standard error once it has been sent.
    claim before Log.line(_) {
      every web.Client.send(_, _, _) returned reply { reply is :not_sent(_) }
    }

    reports.print()
    outcome = @request(tile) catch _ { return :failed }
    failure: Archive.fetch = match outcome {
      :not_sent(_) => :unsent
      else => if outcome.status() is some(404) { :not_found } else { :failed }
    }

    reply = outcome.require_success(tile_request).parse_json<TileReply>() catch e {
      Reports.add("contours: can't get the {tile.size} m tile at {tile.x}, {tile.y}: {e}")
      return failure
    }

    :delivered(reply.elevations)
  }
}

pub fn HttpArchive.has_late_request(self) -> Bool { @pace.time_until_arrivals() > 0s }

// Call this before ending the turn. The next run learns of our requests from the archive's `used`,
// which would leave out one that's still on its way.
pub fn HttpArchive.finish(self) {
  @pace.wait_for_arrivals() catch _ {}  // It only fails if the program is being stopped.
}

// Tries until a connection is made, or the pauses run out.
fn HttpArchive.request(edit self, tile: Tile) -> web.SendResult {
  claim @pace.resumes_at >= (old @pace).resumes_at
  claim @pace.history.follows(
    (old @pace).history,
    if succeeds and result is not :not_sent(_) { 1 } else { 0 },
  )
  claim (succeeds and result is not :not_sent(_))
    == any web.Client.send(_, _, _) returned reply { reply is not :not_sent(_) }
  claim before web.Client.send(_, _, _) {
    every web.Client.send(_, _, _) returned earlier { earlier is :not_sent(_) }
  }

  for pause in pauses_between_tries {
    // Nothing has been sent so far.
    invariant every web.Client.send(_, _, _) returned earlier { earlier is :not_sent(_) }

    outcome = @try_request(tile)
    if outcome is not :not_sent(_) { return outcome }
    sleep(pause)
  }

  @try_request(tile)
}

fn HttpArchive.try_request(edit self, tile: Tile) -> web.SendResult {
  // A try sends at most one request, which waits for room first and is counted afterward.
  claim web.Client.send.calls.size <= 1 and Pace.wait_for_room.calls.size == 1
  claim before web.Client.send(_, _, _) { Pace.wait_for_room returned _ }
  claim after web.Client.send(_, _, _) returned reply {
    if reply is not :not_sent(_) { Pace.count_request called }
  }

  claim never uses web.Http except [send]

  // Only a try that was sent adds to the history.
  claim (succeeds and result is not :not_sent(_))
    == any web.Client.send(_, _, _) returned reply { reply is not :not_sent(_) }
  claim @pace.resumes_at >= (old @pace).resumes_at
  claim if succeeds and result is not :not_sent(_) {
    @pace.history.follows((old @pace).history, 1)
  } else {
    @pace.history == (old @pace).history
  }

  // The client doesn't turn that request into several, by trying again or following a redirect.
  claim web.Http.send.calls.size <= 1
  claim before web.Http.send(_, _, request) { request.max_redirects == 0 }

  // A request that may still be on its way is given 30 s more to arrive.
  claim before Pace.count_request(lateness: allowed) {
    every web.Client.send(_, _, _) returned reply { is_settled(reply) or allowed >= 30s }
  }

  // An archive that says it's overloaded is left alone. Only a 503 that says for how long can make
  // that less than a window.
  claim after web.Client.send(_, _, _) returned reply {
    if reply.status() is some(429 | 503) {
      last retry_after returned asked_for
        and if reply.status() is some(503) and asked_for is some(time) {
          Pace.pause(time: time) called and Pace.back_off never called
        } else {
          Pace.back_off(asked_for: asked_for) called
        }
    }
  }

  @pace.wait_for_room()
  path: Url = "/tile?x={tile.x}&y={tile.y}&size={tile.size}"
  (outcome, overload) = send(@api, path, tile_request, edit @embargo)
  if outcome is :not_sent(_) { return outcome }

  @pace.count_request(lateness: if may_still_arrive(outcome) { longest_lateness } else { 0s })
  match overload {
    some(Overload { status: 503, retry_after: some(time) }) => @pace.pause(time, :retry_after)
    some(other) => @pace.back_off(other.retry_after)
    none => {}
  }

  outcome
}

// Every request goes through here, whatever it's for.
fn send(
  api: web.Client,
  path: Url,
  request: web.Request,
  edit embargo: Embargo,
) -> (web.SendResult, Overload?) {
  claim web.Client.send.calls.size <= 1
  claim never uses web.Http except [web.Client.send]

  // Nothing is sent during an embargo, and the Retry-After of each 429 or 503 begins one.
  claim before web.Client.send(_, _, _) { Embargo.wait_out returned _ }
  claim after web.Client.send(_, _, _) returned reply {
    if reply.status() is some(429 | 503) {
      last retry_after(reply) returned asked_for
        and if asked_for is some(time) { Embargo.begin(lasts: time) called }
    }
  }

  embargo.wait_out()
  outcome = api.send(path, request)
  overload = overload_in(outcome)
  if overload?.retry_after is some(time) { embargo.begin(time) }
  (outcome, overload)
}

fn overload_in(outcome: web.SendResult) -> Overload? {
  status = try outcome.status()
  if status is 429 | 503 { Overload { status, retry_after: retry_after(outcome) } } else { none }
}

fn retry_after(outcome: web.SendResult) -> Duration? {
  :response(response) = outcome else return none
  response.retry_after(Clock.now(), longest_retry_after)
}

// Says that the request was never sent, or that the archive itself has answered it.
spec fn is_settled(outcome: web.SendResult) -> Bool {
  outcome is :not_sent(_) | :invalid(_) or (outcome.status() is some(status) and status < 500)
}

// A 5xx may come from a gateway that gave up waiting for the archive.
fn may_still_arrive(outcome: web.SendResult) -> Bool {
  if outcome is :not_sent(_) | :invalid(_) { return false }
  status = outcome.status() else return true
  status >= 500
}
