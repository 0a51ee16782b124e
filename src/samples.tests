// Small repositories for the tests, written as README.md describes them.
import codec
import sha256

// Paths, each with its file's text.
pub type Files = List<(Text, Text)>

pub fn listing(files: Files) -> Text {
  files.map(((path, text)) => "{codec.hex(sha256.sha256(text))} {text.size} {path}\n").join("")
}

pub fn top_text(edition: Int, sections: Files) -> Text {
  "edition {edition}\n{listing(sections)}end\n"
}
