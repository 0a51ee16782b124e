import system { FakeDisk }
import ./discs { Medium }
import ./samples { edition_of }

with Fs, Disk, FileInfo, FileControl = FakeDisk.new()

fn fetched_plan() -> Plan {
  target = edition_of(2, [("pool/a", "twin"), ("pool/b", "twin")])
  fetched = downloads_in("out")
  io.make_folders(fetched.folder)
  for text in [target.top.text, target.sections[0].text, "twin"] {
    io.save(fetched.path_of(Content.of(text)), text)
  }

  plan.make(edition_of(1, [("gone", "1")]), target, Medium { capacity: 200 })
}

test "a snapshot has its discs, its lists and its indexes, and nothing from an earlier draft" {
  io.make_folders("out/.work/draft/disc-009")
  io.save("out/.work/draft/disc-009/stale", "")
  snapshot = fetched_plan()
  write("out", snapshot)
  base = Content.of(edition_of(1, [("gone", "1")]).top.text).checksum()
  switch = Content.of("{snapshot.target.top.text}\n\ngone\n").checksum()

  files = io.walk("out", _ => true).filter(entry => entry.stat.kind is :file)
  expect files.map(entry => entry.name).sorted() == [
    "edition-2/disc-001/.incoming-2/base.{base}",
    "edition-2/disc-001/.incoming-2/held/main/index",
    "edition-2/disc-001/.incoming-2/obsolete-1.txt",
    "edition-2/disc-001/.incoming-2/switch.{switch}",
    "edition-2/disc-001/pool/a",
    "edition-2/disc-001/pool/b",
    "edition-2/disc-002/.incoming-2/base.{base}",
    "edition-2/disc-002/.incoming-2/index",
    "edition-2/disc-002/.incoming-2/switch.{switch}",
    "edition-2/import-order.txt",
    "edition-2/import.sh",
    "edition-2/indexes/index",
    "edition-2/indexes/main/index",
    "edition-2/obsolete.txt",
  ]
  expect io.read_text("out/edition-2/disc-001/pool/b") == "twin"
  expect io.read_text("out/edition-2/obsolete.txt") == "gone\n"
}

test "there's no snapshot if a download has gone missing" {
  snapshot = fetched_plan()
  io.remove(downloads_in("out").path_of(Content.of("twin")))
  expect write("out", snapshot) fails io.Error { reason: :missing, .. }
  expect not has_snapshot("out", 2)
}

test "an unfinished draft's pieces aren't kept as downloads" {
  io.make_folders("out/.work/draft/disc-001/.incoming-2/held")
  io.save("out/.work/draft/disc-001/.incoming-2/piece.2.0.disc-001.new", "cut")
  io.save("out/.work/draft/disc-001/.incoming-2/held/piece.txt", "whole")
  reclaim_downloads("out")
  expect io.walk("out", _ => true).count(entry => entry.stat.kind is :file) == 1
  expect io.read_text(downloads_in("out").path_of(Content.of("whole"))) == "whole"
}
