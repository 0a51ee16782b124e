import system { FakeDisk }
import ./samples { edition_of, listing }

with Fs, Disk, FileInfo, FileControl = FakeDisk.new()

test "saved indexes read back as the same edition" {
  saved = edition_of(3, [("pool/a", "1")])
  save("inside", saved)
  expect load("inside") == saved
}

test "indexes from two editions aren't taken for what's inside" {
  save("inside", edition_of(3, [("pool/a", "1")]))
  io.save("inside/main/index", listing([("pool/b", "1")]))
  expect load("inside") fails Incoherent.wrong_section("main/index")
}

test "a missing folder isn't taken for an empty repository" {
  expect load("inside") fails io.Error { reason: :missing, .. }
}
