import error
import system { FakeDisk }
import web

with Fs, Disk, FileInfo, FileControl = FakeDisk.new()

fn entry_at(path: Str) -> Entry { Entry { path, content: Content.of("new") } }

// Fetches the entries from mirrors that give these replies, and returns the URLs that were called.
fn calls_to_fetch(entries: [Entry], replies: [(u16, Str)]) -> List<Text> {
  sources = [Mirror("one", "http://one.example/repo"), Mirror("two", "http://two.example")]
  var http = web.FakeHttp { replies: replies.map(((status, body)) => web.reply(status, body)) }
  with Http = edit http { Downloads { folder: "got" }.fetch_all(entries, sources, 0) }
  http.sent.map(request => "{request.url}")
}

fn saved_path() -> Path { Downloads { folder: "got" }.path_of(Content.of("new")) }

test "a missing, stale or half-written file comes from the other mirror" {
  first_reply: (u16, Str) = each((404, ""), (200, "old"), (200, "ne"), (200, "newer"))
  expect calls_to_fetch([entry_at("pool/a b")], [first_reply, (200, "new")])
    == ["http://one.example/repo/pool/a%20b", "http://two.example/pool/a%20b"]
  expect io.read_text(saved_path()) == "new"
}

test "a file that neither mirror has is reported with both reasons" {
  expect calls_to_fetch([entry_at("a")], [(200, "old"), (404, "")]) fails Unobtainable {
    path: "a",
    reasons: ["one: wrong checksum", "two: not found"],
  }
}

test "the right checksum isn't enough if the listed size is wrong" {
  entry = Entry { path: "a", content: Content { ..Content.of("new"), size: 4 } }
  for _ in 0..2 {
    expect calls_to_fetch([entry], [(200, "new"), (200, "new")]) fails Unobtainable { .. }
  }
}

test "a file isn't fetched again unless it has been damaged" {
  expect calls_to_fetch([entry_at("a")], [(200, "new")]).size == 1
  expect calls_to_fetch([entry_at("a")], []).is_empty()

  io.save(saved_path(), "nex")
  expect calls_to_fetch([entry_at("a")], [(200, "new")]).size == 1
}

test "files with the same contents are fetched once, by whichever path works" {
  twins = [entry_at("a"), entry_at("b"), entry_at("c")]
  expect calls_to_fetch(twins, [(404, ""), (404, ""), (200, "new")]).size == 3
}

test "a full disk isn't blamed on the mirrors" {
  io.make_folders("got")
  Fs.free_bytes = 0
  expect calls_to_fetch([entry_at("a")], [(200, "new")]) fails error.Error { cause: :full, .. }
}

test "a part isn't taken from a download that has been cut short" {
  fetched = Downloads { folder: "got" }
  fetched.put("new")
  expect fetched.copy_part(Content.of("new"), 1, 2, "end") == Content.of("ew")
  expect io.read_text("end") == "ew"

  io.save(saved_path(), "ne")
  expect fetched.copy_part(Content.of("new"), 1, 2, "short") fails io.Error { reason: :changed, .. }
}
