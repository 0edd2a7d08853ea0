// The survey archive's HTTP interface, which README.md describes.
import error
import json { Json }
import web
import ./pace { Pace, StatedLimit }
import ./survey { Archive }
import ./terrain { Readings }
import ./tiles { Tile }

const timeout = 30s

// How long a request is assumed to be able to linger in the network, or behind a gateway, after
// we've stopped waiting for it.
const longest_lateness = 30s

pub type HttpArchive { api: web.Client, pace: Pace }
  // The client would send a GET again by itself if it had a `retry`, or if a reused connection
  // closed. Either would request a tile twice, and without counting it.
  claim @api.retry is none and never_reuses_connections(@api.network)

spec fn never_reuses_connections(network: web.Network?) -> Bool {
  network is some(settings) and settings.reuse is some(:never) and settings.channel is none
}

data TileReply is Json { elevations: Readings }

// Asks the archive for its limit.
pub fn connect(site: web.Site) -> HttpArchive {
  api = web.Client { site, timeout, network: web.Network { reuse: :never } }
  HttpArchive { api, pace: Pace(api.get_json<StatedLimit>("/limit")) }
}

pub HttpArchive is Archive {
  fn fetch(edit self, tile: Tile) -> Archive.fetch {
    // A fetch sends at most one request, which waits for room first and is counted afterward.
    claim web.Client.send.calls.size <= 1
    claim before web.Client.send(_, _, _) { Pace.wait_for_room returned _ }
    claim after web.Client.send(_, _, _) returned _ { Pace.count_request called }
    claim never uses web.Http except [web.Client.send]

    // The client doesn't turn that request into several, by trying again or following a redirect.
    claim web.Http.send.calls.size <= 1
    claim before web.Http.send(_, _, request) { request.max_redirects == 0 }

    @pace.wait_for_room() catch _ { return :failed }
    readings = @request(tile) catch e {
      Log.line("contours: can't get the {tile.size} m tile at {tile.x}, {tile.y}: {e}")
      return :failed
    }

    :delivered(readings)
  }
}

fn HttpArchive.request(edit self, tile: Tile) -> Readings fails error.Error {
  call = web.Request {}
  outcome = @api.send("/tile?x={tile.x}&y={tile.y}&size={tile.size}", call)
  @pace.count_request(lateness: if may_still_arrive(outcome) { longest_lateness } else { 0s })
  if outcome is :response(response) and response.status is 429 | 503 {
    @pace.back_off(response.retry_after(Clock.now()))
  }

  outcome.require_success(call).parse_json<TileReply>().elevations
}

// A 5xx may come from a gateway that gave up waiting for the archive.
fn may_still_arrive(outcome: web.SendResult) -> Bool {
  if outcome is :not_sent(_) | :invalid(_) { return false }
  status = outcome.status() else return true
  status >= 500
}
