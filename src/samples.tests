// Small repositories for the tests, written as README.md describes them.
import codec
import sha256
import ./edition { Edition }
import ./index

// Paths, each with its file's text.
pub type Files = List<(Text, Text)>

pub fn listing(files: Files) -> Text {
  files.map(((path, text)) => "{codec.hex(sha256.sha256(text))} {text.size} {path}\n").join("")
}

pub fn top_text(number: Int, sections: Files) -> Text {
  "edition {number}\n{listing(sections)}end\n"
}

// The same top index, with a checksum on its last line.
pub fn sealed(top: Str) -> Text {
  body = top.trim_suffix("end\n")
  "{body}end {codec.hex(sha256.sha256(body))}\n"
}

// An edition with one section, whose index is main/index.
pub fn edition_of(number: Int, files: Files) -> Edition {
  section = listing(files)
  Edition.assemble(index.parse_top(top_text(number, [("main/index", section)])), [section])
}

// Every file of that edition, as a mirror that's up to date has them.
pub fn tree_of(number: Int, files: Files) -> Map<Text, Text> {
  sections: Files = [("main/index", listing(files))]
  Map.of_pairs([("index", top_text(number, sections))] + sections + files)
}
