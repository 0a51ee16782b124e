import ./samples { Files, edition_of }

fn plan_of(inside: Files, target: Files, capacity: Size) -> Plan {
  make(edition_of(1, inside), edition_of(2, target), Medium { capacity })
}

fn layout(plan: Plan) -> List<Text> {
  plan.discs.map(disc => disc.parcels.map(parcel => parcel.path).join(" "))
}

test "replacements may fill more than one disc" {
  plan = plan_of(
    [("a", ""), ("b", "")],
    [("a", "x".repeat(300)), ("b", "y".repeat(300)), ("c", "z")],
    300,
  )
  expect layout(plan) == [
    ".incoming-2/held/a",
    ".incoming-2/held/b",
    ".incoming-2/held/main/index c",
    ".incoming-2/index",
  ]
}

test "an obsolete list that's longer than a disc is split between lines" {
  names = ["a", "b", "c"].map(letter => letter.repeat(49))
  plan = plan_of(names.map(name => (name, "")), [], 100)
  expect plan.lists.map(file => file.text) == ["{names[0]}\n{names[1]}\n", "{names[2]}\n"]
  expect layout(plan) == [
    ".incoming-2/obsolete-1.txt .incoming-2/held/main/index",
    ".incoming-2/index",
    ".incoming-2/obsolete-2.txt",
  ]
}

test "a list's parts leave room for the stamps and the folder, and no more" {
  // The stamps and their folder take 4 sectors and a part's entry 1, which leaves 3 for its lines.
  names = List.filled_by(7, at => "{at}".repeat(99))
  inside = edition_of(1, names.map(name => (name, "")))
  target = Edition.assemble(index.parse_top("edition 2\nend\n"), [])
  plan = make(inside, target, Medium { capacity: each(800, 899), sector: 100 })
  expect plan.lists.map(file => file.text.size) == [300, 300, 111]
}

test "a list's parts are no larger than the largest file allowed, and a line isn't split" {
  inside = edition_of(1, List.filled_by(5, at => ("{at}".repeat(99), "")))
  target = Edition.assemble(index.parse_top("edition 2\nend\n"), [])
  medium = Medium { capacity: 10_000, sector: each(none, 100), max_file: 200 }
  expect make(inside, target, medium).lists.map(file => file.text.size) == [200, 200, 111]
  expect make(inside, target, Medium { ..medium, max_file: 100 }).lists.size == 6
  expect make(inside, target, Medium { ..medium, max_file: 99 }) fails discs.TooLarge { .. }
}

fn split_paths(plan: Plan) -> Text { plan.split.map(entry => entry.path).join(" ") }

test "a file that's larger than a disc is split only if it's new" {
  files: Files = [("big", "x".repeat(301))]
  expect split_paths(plan_of([], files, 300)) == "big"
  expect split_paths(plan_of([], files, 301)) == ""
  expect layout(plan_of(files, files, 300)) == [".incoming-2/index"]
}

test "a file or a section index is split just when it's larger than the largest file allowed" {
  (max_file, split) = each((201, ""), (200, "a z"), (143, "a z"), (141, "a main/index z"))
  files: Files = [("z", "x".repeat(201)), ("a", "x".repeat(201))]
  expect samples.listing(files).size == 142
  plan = make(none, edition_of(2, files), Medium { capacity: 1000, max_file })
  expect split_paths(plan) == split and plan.discs.size == 1
}

test "in sectors, a file is split if its folders don't fit, unless it's empty" {
  // The stamps take 4 sectors with their folder, and a/b/c takes 6, or 8 if it has to wait.
  medium = Medium { capacity: 10_000, sector: 1000 }
  target = edition_of(2, [("a/b/c", "1")])
  expect split_paths(make(none, target, medium)) == ""
  expect split_paths(make(edition_of(1, [("a/b/c", "0")]), target, medium)) == "a/b/c"
  expect make(none, edition_of(2, [("a/b/c/d", "")]), medium) fails discs.TooLarge { .. }
}

test "editions are compared as numbers" {
  inside = edition_of(9, [])
  expect is_newer(10, inside) and not is_newer(9, inside) and not is_newer(8, inside)
  expect is_newer(0, none)
}

// ## The operator's copies

test "with the script, a new file under a copy's name waits, and no other does" {
  name = each("import.sh", "import-order.txt")
  (path, is_in_the_way) =
    each(("{name}", true), ("{name}/x", true), ("{name}.sig", false), ("p/{name}", false))
  with_script = each(true, false)
  plan = make(none, edition_of(2, [(path, "1")]), Medium { capacity: 1_000_000 }, with_script)
  place = if with_script and is_in_the_way { ".incoming-2/held/{path}" } else { path }
  expect layout(plan) == [".incoming-2/index .incoming-2/held/main/index {place}"]
}

test "one disc is enough just when it holds the files, the script and the order" {
  target = edition_of(2, [("a", "x".repeat(1000))])
  roomy = make(none, target, Medium { capacity: 1_000_000 }, with_script: true)
  exact = roomy.discs[0].bytes_to_import() + script.text.size + import_order.text(roomy).size
  expect make(none, target, Medium { capacity: exact }, with_script: true).discs.size == 1
  expect make(none, target, Medium { capacity: exact - 1 }, with_script: true).discs.size == 2
}

test "a file as large as a disc stays whole, after the disc with the copies" {
  target = edition_of(2, [("a", "x".repeat(50_000))])
  expect layout(make(none, target, Medium { capacity: 50_000 }, with_script: true))
    == [".incoming-2/index .incoming-2/held/main/index", "a"]
}

test "the order has room and little to spare, though keeping that room changes it" {
  target = edition_of(2, [("a", "x".repeat(3 * script.text.size))])
  capacity = script.text.size + 1100 + 7 * each(0..60)
  plan = make(none, target, Medium { capacity }, with_script: true)
  used = plan.discs[0].bytes_to_import() + script.text.size + import_order.text(plan).size

  // Keeping the room can shorten the order too, as the first disc loses its piece and some bytes.
  expect capacity - "disc-001, ".size - ",000".size <= used <= capacity
}

test "an order that outgrows a limit is refused" {
  // Each of these files is split, and so has its long name in the order.
  size = script.text.size + 1000
  target = edition_of(2, List.filled_by(10, at => ("{at}".repeat(size / 10), "x".repeat(size + 1))))
  medium = each(Medium { capacity: size }, Medium { capacity: 1_000_000, max_file: size })
  expect not make(none, target, medium).has_script()
  expect make(none, target, medium, with_script: true) fails discs.NoRoomForCopies { .. }
}
