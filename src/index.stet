// The text of a repository's indexes. README.md describes the format.
import codec
import sha256

// The top index is the only file with a fixed name.
pub const top_path: RepoPath = "index"

// An import keeps its own files in a folder whose name begins with this, so no index may list one.
pub const reserved_prefix = ".incoming-"

// The path of a file, from the top of the repository.
pub type RepoPath = Text where is_plain_path(it), not it.starts_with(reserved_prefix)

// Two files with the same Content are taken to have the same bytes.
pub data Content { size: Size, sha256: [u8; 32] }

pub data Entry { path: RepoPath, content: Content }

// A top index. It keeps its text, since that has to be carried byte for byte.
pub type Top {
  pub readonly edition: u64,
  pub readonly sections: List<Entry>,
  pub readonly text: Text,
}

pub table Flaw | message: Str {
  no_edition   | "expected `edition NUMBER`"
  no_end       | "expected `end`, so the index may be half written"
  bad_entry    | "expected `SHA256 SIZE PATH`"
  bad_path     | "the path isn't allowed"
}

pub data BadLine { number: Int, flaw: Flaw }

pub BadLine is Shown {
  fn text(self) -> Text { "line {@number}: {@flaw.message}" }
}

pub fn Content.of(bytes: [u8]) -> Content {
  Content { size: bytes.size, sha256: sha256.sha256(bytes) }
}

pub fn Content.checksum(self) -> Text { codec.hex(@sha256) }

// A plain path can't leave its folder, and takes exactly one line in a list of paths.
fn is_plain_path(path: Str) -> Bool {
  path.bytes.all(byte => byte >= ' ' and byte != 0x7f and byte != '\\')
    and path.split('/').all(name => name != "" and name != "." and name != "..")
}

fn parse_content(checksum: Str, size: Str) -> Content? {
  digest = try codec.from_hex(checksum)
  if digest.size != 32 { return none }

  var content = Content { size: try Size.of(try size.to_u64()), sha256: [0; 32] }
  for at, byte in digest { content.sha256[at] = byte }
  content
}

fn parse_entry(line: Str, number: Int) -> Entry {
  (checksum, some(rest)) = line.cut(' ') else fail BadLine { number, flaw: :bad_entry }
  (size, some(path)) = rest.cut(' ') else fail BadLine { number, flaw: :bad_entry }
  content = parse_content(checksum, size) else fail BadLine { number, flaw: :bad_entry }
  Entry { path: RepoPath.of(path) else fail BadLine { number, flaw: :bad_path }, content }
}

fn parse_entries(lines: [Str], first_number: Int) -> List<Entry> {
  var entries = List<Entry>()
  for at, line in lines { entries.push(parse_entry(line, first_number + at)) }
  entries
}

pub fn parse_section(text: Str) -> List<Entry> { parse_entries(text.lines(), 1) }

fn parse_edition(line: Str) -> u64? { (try line.strip_prefix("edition ")).to_u64() }

// Nothing lists a checksum for the top index. Without its `end` line, one that was caught half
// written would pass for an edition that had dropped its last sections.
pub fn parse_top(text: Str) -> Top {
  lines = text.lines()
  edition = parse_edition(lines.first() else "") else fail BadLine { number: 1, flaw: :no_edition }
  if lines.last() != "end" { fail BadLine { number: lines.size, flaw: :no_end } }

  Top { edition, sections: parse_entries(lines[1..lines.size - 1], 2), text }
}
