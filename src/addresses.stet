// Which addresses are the same archive.
import web

// Addresses with the same scheme, host and port get the same text, however those are spelt.
pub fn origin(site: web.Site) -> Text {
  address = site.destination() else panic("an http or https address names a host")
  host = match Url.host_kind(address.host) {
    some(:v6(high, low)) => "[{high} {low}]"
    else => address.host.trim_suffix(".")
  }

  scheme = if address.tls { "https" } else { "http" }
  "{scheme}://{host}:{address.port}"
}
