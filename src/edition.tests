import ./samples { Files, listing, top_text }

fn assembled(sections: Files) -> Edition {
  Edition.assemble(index.parse_top(top_text(1, sections)), sections.map(((_, text)) => text))
}

test "an edition has its indexes and their files, and a shared file once" {
  edition = assembled([
    ("main/index", listing([("pool/a", "1"), ("pool/b", "2")])),
    ("docs/index", listing([("pool/b", "2")])),
  ])
  expect edition.files.keys() == ["index", "main/index", "docs/index", "pool/a", "pool/b"]
  expect edition.files["pool/b"] == Content.of("2")
}

test "a section index from another edition is refused, even at the same size" {
  top = index.parse_top(top_text(2, [("main/index", listing([("pool/a", "new")]))]))
  expect Edition.assemble(top, [listing([("pool/a", "old")])]) fails :wrong_section("main/index")
}

test "an edition that can't be laid out on a disk is refused" {
  expect assembled([
    ("s", listing([("a", "1")])),
    ("t", listing([("a", "2")])),
  ]) fails Incoherent.listed_differently("a")
  expect assembled([("s", listing([("index", "1")]))]) fails Incoherent.listed_differently("index")
  expect assembled([
    ("s", listing([("a/b/c", "1"), ("a/b", "2")])),
  ]) fails Incoherent.file_and_folder("a/b")
}

test "a malformed section is refused, though its checksum is right" {
  expect assembled([("s", "<html>")]) fails Incoherent.bad_index("s", BadLine { number: 1, .. })
}
