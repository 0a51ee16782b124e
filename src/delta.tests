import ./samples { Files, edition_of }

fn delta_of(inside: Files, target: Files) -> Delta {
  between(edition_of(1, inside).files, edition_of(2, target))
}

fn paths_of(entries: [Entry]) -> Text { entries.map(entry => entry.path).join(" ") }

test "a new file is added, a changed one is held, and a dropped one is obsolete" {
  delta = delta_of(
    [("same", "1"), ("changed", "1"), ("gone", "1"), ("also gone", "1")],
    [("same", "1"), ("changed", "2"), ("new", "1")],
  )
  expect paths_of(delta.added) == "new"
  expect paths_of(delta.held) == "index main/index changed"
  expect delta.obsolete == ["also gone", "gone"]
  expect delta.in_the_way.is_empty()
}

test "an unchanged section isn't carried" {
  delta = delta_of([("a", "1")], [("a", "1")])
  expect delta.added.is_empty() and paths_of(delta.held) == "index"
}

test "the first indexes are held too, though they replace nothing" {
  delta = between(Map(), edition_of(1, [("a", "1")]))
  expect paths_of(delta.added) == "a" and paths_of(delta.held) == "index main/index"
}

test "a file that becomes a folder, or the reverse, waits for the switch" {
  delta = delta_of([("a", "1"), ("b/c/d", "1")], [("a/x/y", "1"), ("ab", "1"), ("b", "1")])
  expect paths_of(delta.added) == "ab"
  expect paths_of(delta.held) == "index main/index a/x/y b"
  expect delta.in_the_way.keys().sorted() == ["a", "b"]
  expect delta.obsolete.is_empty()  // Deleting `a` at the end would delete the new a/x/y.
}
