// A folder of fetched files, each named by its contents. What was fetched for an edition that
// couldn't be completed, or by a run that was stopped, needn't be fetched again.
import io
import sha256
import tasks
import ./index { Content, Entry }
import ./mirrors { Mirror, Unavailable }

const worker_count = 8

pub data Downloads { folder: Path }

// No mirror could supply this file. There's a reason for each mirror.
pub data Unobtainable { path: Text, reasons: List<Text> }

pub Unobtainable is Shown {
  fn text(self) -> Text { "can't get {@path} ({@reasons.join("; ")})" }
}

pub fn Downloads.path_of(self, content: Content) -> Path {
  "{@folder}/{content.checksum()}-{content.size}"
}

// Adds a file that's already at hand, so that it isn't fetched.
pub fn Downloads.put(self, bytes: [u8]) {
  io.make_folders(@folder, durable: false)
  io.save(@path_of(Content.of(bytes)), bytes, durable: false)
}

fn content_of(file: Path) -> Content {
  var hash = sha256.Sha256.new()
  io.open(file).read_with(chunk => hash.add(chunk))
  Content { size: hash.size(), sha256: hash.digest() }
}

// Like `put`, for a file. It's written anew and not renamed, since after a sync of it has failed,
// no later one would save it, though it can still be read.
pub fn Downloads.move_in(self, file: Path) {
  io.make_folders(@folder, durable: false)
  io.copy_file(file, @path_of(content_of(file)), durable: false)
  io.remove(file, durable: false)
}

// Copies `size` bytes from `start` of a download into the new file `to`, and returns its contents.
pub fn Downloads.copy_part(self, whole: Content, start: Size, size: Size, to: Path) -> Content {
  from = io.open(@path_of(whole))
  part = io.create_new(to, replacing: none)
  var hash = sha256.Sha256.new()
  from.read_with(at: start, max_bytes: size, chunk => {
    hash.add(chunk)
    part.add(chunk)
  })

  part.close()
  if hash.size() != size { fail from.error(:changed) }
  Content { size, sha256: hash.digest() }
}

// An earlier run may have left the file, so its name isn't trusted.
fn Downloads.has(self, content: Content) -> Bool {
  found = content_of(@path_of(content)) catch io.Error { reason: :missing, .. } { return false }
  found == content
}

// Asks each mirror in turn, beginning at `preferred`, and leaves that at the one that had the
// file. So a mirror that has hung isn't waited for at every file.
fn Downloads.fetch(self, entry: Entry, sources: [Mirror], edit preferred: Int) {
  if @has(entry.content) { return }

  var reasons = List<Text>()
  for _ in sources {
    mirror = sources[preferred]
    mirror.download(entry, @path_of(entry.content)) catch Unavailable(e) {
      reasons.push("{mirror.name}: {e.reason}")
      preferred = (preferred + 1) % sources.size
      continue
    }

    return
  }

  fail Unobtainable { path: entry.path, reasons: reasons.sorted() }
}

// These entries have the same contents, so any one of them will do for all.
fn Downloads.fetch_any(self, twins: [Entry], sources: [Mirror], edit preferred: Int) {
  for at, entry in twins {
    @fetch(entry, sources, edit preferred) catch Unobtainable(e) {
      if at == twins.size - 1 { fail e }
      continue
    }

    return
  }
}

// Fetches every entry, asking the mirror at `first` first. It gives up at the first file that no
// mirror has.
pub fn Downloads.fetch_all(self, entries: [Entry], sources: [Mirror], first: Int) {
  io.make_folders(@folder)
  groups = entries.group_by(entry => entry.content).values()
  _ = tasks.map_index(worker_count, worker => {
    var preferred = first
    for at in worker..groups.size by worker_count {
      @fetch_any(groups[at], sources, edit preferred)
    }
  })
}
