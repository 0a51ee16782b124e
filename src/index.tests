import ./samples { listing, sealed, top_text }

const abc = "ba7816bf8f01cfea414140de5dae2223b00361a396177a9cb410ff61f20015ad"

test "a top index gives its edition and its sections" {
  top = parse_top("edition 12\n{abc} 3 main/index\nend\n")
  expect top.edition == 12
  expect top.sections == [Entry { path: "main/index", content: Content.of("abc") }]
  expect parse_top("edition 0\r\nend").sections.is_empty()
}

test "a section may be empty, and a path may have spaces and accents" {
  expect parse_section("").is_empty()
  expect parse_section("{abc.upper_ascii()} 3 pool/é b.tar\n")
    == [Entry { path: "pool/é b.tar", content: Content.of("abc") }]
}

test "a top index that's cut short anywhere is refused" {
  text = top_text(12, [("main/index", "a"), ("weekend", "b")])
  expect parse_top(text[..each(0..text.size - 1)]) fails BadLine { .. }
}

fn refusal_of(text: Str) -> Text {
  _ = parse_top(text) catch line { return "{line}" }
  "none"
}

test "a top index's checksum is of every byte before its line, however that's written" {
  body = "{each("", "\u{feff}")}edition 1{each("\n", "\r\n")}{abc} 3 end{each("\n", "\r\n")}"
  checksum = Content.of(body).checksum()
  ending = each("", "\n", "\r\n")
  for right in [checksum, checksum.upper_ascii()] {
    expect parse_top("{body}end {right}{ending}").sections.size == 1
  }

  for wrong in [abc, "", checksum[..62], "{checksum}00", "{checksum} ", " {checksum}"] {
    expect refusal_of("{body}end {wrong}{ending}").starts_with("line 3: wrong checksum")
  }
}

// Three sections, each with one of two contents.
fn top_with(number: Int, changes: [Bool; 3]) -> Text {
  sealed(top_text(number, List.filled_by(3, at => ("{at}/index", "{Int(changes[at])}"))))
}

test "wherever an overwritten top index is torn, only a whole one is believed" (
  older: [Bool; 3],
  newer: [Bool; 3],
) {
  (first, second) = (top_with(7, older), top_with(8, newer))
  for at in 0..=first.size {
    for text in [second[..at] + first[at..], first[..at] + second[at..]] {
      if text == first or text == second {
        expect parse_top(text).sections.size == 3
      } else {
        expect refusal_of(text).contains("checksum")
      }
    }
  }
}

test "an edition is a whole number" {
  first = each("", "edition", "edition -1", "edition 1.5", "edition 18446744073709551616", "end")
  expect parse_top("{first}\nend\n") fails BadLine { number: 1, flaw: :no_edition }
}

test "a malformed entry is refused, with its line" {
  line = each("", "{abc}", "{abc} 3", "abcd 3 a", "{abc} -3 a", "{abc} 99999999999999999 a")
  expect parse_section("{abc} 3 a\n{line}\n") fails BadLine { number: 2, flaw: :bad_entry }
  expect parse_top("edition 1\n{line}\nend\n") fails BadLine { number: 2, flaw: :bad_entry }
}

test "a path can't leave the repository, or enter the import's own folder" {
  path =
    each("", "/etc/a", "../a", "a/../../b", "a//b", "a/", "./a", "a\\b", "a\tb", ".incoming-2/a")
  expect parse_section("{abc} 3 {path}\n") fails BadLine { number: 1, flaw: :bad_path }
}

test "a section reads back what was listed" (texts: List<Text>) {
  var files: samples.Files = []
  for at, text in texts { files.push(("pool/{at}", text)) }
  expect parse_section(listing(files)).map(entry => entry.content)
    == texts.map(text => Content.of(text))
}
