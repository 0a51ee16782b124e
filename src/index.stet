// The text of a repository's indexes. README.md describes the format.
import codec
import sha256

// The top index is the only file with a fixed name.
pub const top_path: RepoPath = "index"

// An import keeps its own files in a folder whose name begins with this, so no index may list one.
pub const reserved_prefix = ".incoming-"

// The path of a file, from the top of the repository.
pub type RepoPath = Text where is_plain_path(it), not it.starts_with(reserved_prefix)

// Two files with the same Content are taken to have the same bytes.
pub data Content { size: Size, sha256: [u8; 32] }

pub data Entry { path: RepoPath, content: Content }

// A top index. It keeps its text, since that has to be carried byte for byte.
pub type Top {
  pub readonly edition: u64,
  pub readonly sections: List<Entry>,
  pub readonly text: Text,
}
  claim spells_top(@text.lines(), @edition, @sections)
  // **Not torn,** unless it has no checksum.
  claim @text.lines().last() is some(last) and (last == "end" or ends_with_checksum(@text, last))

spec fn spells_top(lines: [Str], edition: Int, sections: [Entry]) -> Bool {
  opaque
  lines.size >= 2
    and lines[0].starts_with("edition ")
    and spells_number(lines[0].bytes["edition ".size..], edition)
    and spell_entries(lines[1..lines.size - 1], sections)
}

// The text ends with `line`, which is `end` and the checksum of every byte before it.
spec fn ends_with_checksum(text: [u8], line: [u8]) -> Bool {
  opaque
  line.starts_with("end ") and any start in 0..=text.size {
    (text[start..] == line or text[start..] == line + "\n" or text[start..] == line + "\r\n")
      and codec.hex_decoded(line["end ".size..]) == some(sha256.sha256(text[..start])[..])
  }
}

// There's an entry for each line, in order, and no other.
pub spec fn spell_entries(lines: [Str], entries: [Entry]) -> Bool {
  opaque
  lines.size == entries.size and every at, line in lines { spells_entry(line, entries[at]) }
}

spec fn spells_entry(line: [u8], entry: Entry) -> Bool {
  opaque
  (checksum, some(rest)) = line.cut(' ') else return false
  (size, some(path)) = rest.cut(' ') else return false
  spells_content(checksum, size, entry.content) and path == entry.path
}

spec fn spells_content(checksum: [u8], size: [u8], content: Content) -> Bool {
  codec.hex_decoded(checksum) == some(content.sha256[..]) and spells_number(size, content.size)
}

spec fn spells_number(digits: [u8], number: Int) -> Bool {
  digits.size > 0
    and (every digit in digits { digit_of(digit) < 10 })
    and value_of_digits(digits, 10) == number
}

pub table Flaw | message: Str {
  no_edition   | "expected `edition NUMBER`"
  no_end       | "expected `end`, so the index may be half written"
  torn         | "wrong checksum, so the index may be a mix of two editions"
  bad_entry    | "expected `SHA256 SIZE PATH`"
  bad_path     | "the path isn't allowed"
}

pub data BadLine { number: Int, flaw: Flaw }

pub BadLine is Shown {
  fn text(self) -> Text { "line {@number}: {@flaw.message}" }
}

pub fn Content.of(bytes: [u8]) -> Content {
  claim result.size == bytes.size and result.sha256 == sha256.sha256(bytes)

  Content { size: bytes.size, sha256: sha256.sha256(bytes) }
}

pub fn Content.checksum(self) -> Text { codec.hex(@sha256) }

// A plain path can't leave its folder, and takes exactly one line in a list of paths.
fn is_plain_path(path: Str) -> Bool {
  claim if result {
    path != ""
      and not path.starts_with("/")
      and not path.has('\n')
      and not path.parts('/').has("..")
      and not path.parts('/').has(".")
  }

  path.bytes.all(byte => byte >= ' ' and byte != 0x7f and byte != '\\')
    and path.split('/').all(name => name != "" and name != "." and name != "..")
}

fn parse_content(checksum: Str, size: Str) -> Content? {
  claim if result is some(content) { spells_content(checksum, size, content) }
  claim if result is none {
    every content: Content { not spells_content(checksum, size, content) }
  }

  digest = try codec.from_hex(checksum)
  if digest.size != 32 { return none }

  var content = Content { size: try Size.of(try size.to_u64()), sha256: [0; 32] }
  for at, byte in digest { content.sha256[at] = byte }
  content
}

fn parse_entry(line: Str, number: Int) -> Entry {
  claim if succeeds { spells_entry(line, result) }
  claim if fails {
    every entry: Entry { not spells_entry(line, entry) }
  }

  (checksum, some(rest)) = line.cut(' ') else fail BadLine { number, flaw: :bad_entry }
  (size, some(path)) = rest.cut(' ') else fail BadLine { number, flaw: :bad_entry }
  content = parse_content(checksum, size) else fail BadLine { number, flaw: :bad_entry }
  Entry { path: RepoPath.of(path) else fail BadLine { number, flaw: :bad_path }, content }
}

fn parse_entries(lines: [Str], first_number: Int) -> List<Entry> {
  claim if succeeds { spell_entries(lines, result) }

  var entries = List<Entry>()
  for at, line in lines { entries.push(parse_entry(line, first_number + at)) }
  entries
}

pub fn parse_section(text: Str) -> List<Entry> {
  claim if succeeds { spell_entries(text.lines(), result) }

  parse_entries(text.lines(), 1)
}

fn parse_edition(line: Str) -> u64? { (try line.strip_prefix("edition ")).to_u64() }

fn has_right_checksum(text: Str, last_line: Str) -> Bool {
  claim if result { ends_with_checksum(text, last_line) }

  checksum = last_line.strip_prefix("end ") else return false
  ending = if text.ends_with("\r\n") { "\r\n" } else if text.ends_with("\n") { "\n" } else { "" }
  before = text.strip_suffix("{last_line}{ending}") else return false
  codec.from_hex(checksum) is some(digest) and digest == sha256.sha256(before)[..]
}

// No other index vouches for the top one. Without its `end` line, one that was caught half written
// would pass for an edition that had dropped its last sections. Without a checksum there, one that
// was caught being overwritten can pass for an edition with some of another's sections.
pub fn parse_top(text: Str) -> Top {
  claim if succeeds { result.text == text }

  lines = text.lines()
  last = lines.last() else ""
  has_checksum = last.starts_with("end ")
  if has_checksum and not has_right_checksum(text, last) {
    fail BadLine { number: lines.size, flaw: :torn }
  }

  edition = parse_edition(lines.first() else "") else fail BadLine { number: 1, flaw: :no_edition }
  if last != "end" and not has_checksum { fail BadLine { number: lines.size, flaw: :no_end } }

  Top { edition, sections: parse_entries(lines[1..lines.size - 1], 2), text }
}
