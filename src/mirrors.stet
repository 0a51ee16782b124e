// Reads from one mirror over HTTP. A mirror may be down, stale or halfway through an update, so
// whatever it sends is checked.
import error
import io
import web
import ./index { Entry, Top }

pub type Mirror { pub readonly name: Text, api: web.Client }

// The mirror can't supply what was asked for, though the other one might. A failure of the local
// disk is never reported as this.
pub data Unavailable { reason: Text }

pub fn Mirror.new(name: Str, url: Url) -> Mirror {
  retry = web.Retry { max_attempts: 3, statuses: [408, 429, 500, 502, 503, 504] }

  // A cache on the way could otherwise hide that the mirror has moved on.
  headers: List<(Text, Text)> = [("cache-control", "no-cache")]
  Mirror { name, api: web.Client { site: web.site(url), timeout: 30s, headers, retry } }
}

fn unavailable(failure: error.Error) -> Unavailable {
  match failure.cause {
    :missing => Unavailable { reason: "not found" }
    :damaged => Unavailable { reason: "wrong checksum" }
    :too_large => Unavailable { reason: "too large" }
    else => Unavailable { reason: failure.operator_message() }
  }
}

pub fn Mirror.top(self) -> Top {
  call = web.Request { max_redirects: 10 }
  response = @api.request("/{index.top_path}", call) catch e { fail unavailable(e) }
  text = response.body.utf8() else fail Unavailable { reason: "not UTF-8" }
  index.parse_top(text) catch line { fail Unavailable { reason: "{line}" } }
}

// Saves the entry's file as `file`. It succeeds only if that has the listed size and checksum.
pub fn Mirror.download(self, entry: Entry, file: Path) {
  url = web.object_path("/", entry.path) else fail Unavailable { reason: "not a valid URL" }
  @api.download(
    url,
    file,
    sha256: entry.content.checksum(),
    max_bytes: entry.content.size,
  ) catch e {
    if e.source is :system { fail e }
    fail unavailable(e)
  }

  if io.open(file).size() != entry.content.size { fail Unavailable { reason: "too small" } }
}
