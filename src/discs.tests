fn parcels_of(sizes: [Size]) -> List<Parcel> {
  List.filled_by(sizes.size, at => {
    Parcel { path: "{at}", content: Content { size: sizes[at], sha256: [0; 32] } }
  })
}

fn packed_sizes(sizes: [Size], capacity: Size) -> Text {
  discs = pack(parcels_of(sizes), [], Medium { capacity })
  "{discs.map(disc => disc.parcels.map(parcel => parcel.content.size))}"
}

test packed_sizes {
  [], 10                 => "[]"
  [10, 0], 10            => "[[10, 0]]"
  [10, 1], 10            => "[[10], [1]]"
  [3, 3, 3, 7, 7, 7], 10 => "[[7, 3], [7, 3], [7, 3]]"
}

test "a file that's one byte too large is refused" {
  expect pack(parcels_of([1, 11]), [], Medium { capacity: 10 }) fails TooLarge {
    parcel: Parcel { path: "1", .. },
    medium: _,
  }
}

test "each file is carried once, and no two discs could have been one" (sizes: List<u8>) {
  parcels = parcels_of(sizes.map(size => Size(size)))
  discs = pack(parcels, [], Medium { capacity: 300 })
  expect discs.flat_map(disc => disc.parcels.map(parcel => parcel.path)).sorted()
    == parcels.map(parcel => parcel.path).sorted()

  for at, disc in discs {
    expect disc.bytes <= 300
    expect discs[..at].all(earlier => earlier.bytes + disc.bytes > 300)
  }
}

// Up to three folders deep, with two names at each level.
data Drawn { size: u8, folders: [Bool?; 3] }

// The load as README.md gives it, from the disc's paths and sizes alone.
fn load_of(parcels: [Parcel], stamps: [Text], sector: Int) -> Int {
  var folders = Set<Text>(), load = 0
  files = parcels.map(parcel => (copy parcel.path, Int(parcel.content.size)))
    + stamps.map(stamp => (copy stamp, 0))
  for (path, size) in files {
    load += size.round_up(sector) + sector
    names = path.split('/').list()
    for depth in 1..names.size { folders.add(names[..depth].join("/")) }
  }

  load + 2 * sector * folders.size
}

test "in sectors, each file goes on the first disc where it fits" (drawn: List<Drawn>, room: u8) {
  (sector, capacity) = (16, 160 + Int(room) * 4)
  stamps: List<Text> = ["0/base", "0/switch"]
  parcels = List.filled_by(drawn.size, at => {
    folders = drawn[at].folders.filter_map(name => "{Int(try name)}/").join("")
    Parcel {
      path: "{folders}file-{at}",
      content: Content { size: drawn[at].size, sha256: [0; 32] },
    }
  })

  medium = Medium { capacity, sector }
  small = parcels.filter(parcel => load_of([parcel], stamps, sector) <= capacity)
  if small.size < parcels.size { expect pack(parcels, stamps, medium) fails TooLarge { .. } }

  var expected = List<List<Parcel>>()
  for parcel in small.sorted_by(parcel => -parcel.content.size) {
    first = expected.find_where(disc => load_of(disc + [parcel], stamps, sector) <= capacity)
    if first is some(at) { expected[at].push(parcel) } else { expected.push([parcel]) }
  }

  expect pack(small, stamps, medium).map(disc => copy disc.parcels) == expected
}

test "the largest sizes don't overflow" {
  most: Size = 1 << 56
  parcels = parcels_of([most - 1, most - 1])
  expect pack(parcels, [], Medium { capacity: most, sector: 1 }).size == 2
  expect pack(parcels, [], Medium { capacity: most, sector: most }) fails TooLarge { .. }
}

// ## Pieces

fn entries_of(sizes: [Size]) -> List<Entry> {
  List.filled_by(sizes.size, at => {
    Entry { path: "split-{at}", content: Content { size: sizes[at], sha256: [0; 32] } }
  })
}

fn piece_sizes(whole: [Size], split: [Size], max_file: PositiveSize?) -> Text {
  medium = Medium { capacity: 10, max_file }
  var discs = pack(parcels_of(whole), [], medium)
  add_pieces(edit discs, entries_of(split), [], medium)
  "{discs.map(disc => disc.pieces.map(piece => piece.size))}"
}

test piece_sizes {
  [10], [], none          => "[[]]"
  [10, 7, 6], [11], none  => "[[], [3], [4], [4]]"
  [1], [16, 16, 16], none => "[[9], [7, 3], [10], [3, 7], [9]]"
  [1], [5, 6], 4          => "[[4, 1, 4], [2]]"
}

test "a file can't be split if an empty disc has no room for a byte of it" {
  // The stamp and its folder take 3 sectors, and a piece takes 2.
  var discs = List<Disc>()
  stamps: List<Text> = ["0/base"]
  expect add_pieces(edit discs, entries_of([11]), stamps, Medium {
    capacity: 49,
    sector: 10,
  }) fails TooLarge { .. }

  add_pieces(edit discs, entries_of([11]), stamps, Medium { capacity: 50, sector: 10 })
  expect discs.size == 2
}

// The check looks at every piece for each file, so thousands of files would take it minutes.
type FewSizes = List<u8> where it.size <= 40

// All that's on the disc, with each piece as a file beside the stamps.
fn files_on(disc: Disc) -> List<Parcel> {
  disc.parcels + parcels_of(disc.pieces.map(piece => Size(piece.size)))
    .map(parcel => { Parcel { ..parcel, path: "0/piece-{parcel.path}" } })
}

test "pieces make up their files, and a disc is added only when the rest are full" (
  whole: FewSizes,
  split: FewSizes,
  room: u8,
  has_sectors: Bool,
  most: u8?,
) {
  medium = Medium {
    capacity: 400 + Int(room),
    sector: if has_sectors { 16 } else { none },
    max_file: most.map(size => PositiveSize(Int(size) + 20)),
  }

  stamps: List<Text> = ["0/base", "0/switch"]
  parcels = parcels_of(whole.map(size => min(Size(size), medium.max_file else 255)))
  files = entries_of(split.map(size => Size(size) * 4))
  packed = pack(parcels, stamps, medium)
  var discs = copy packed
  add_pieces(edit discs, files, stamps, medium)

  for file in files {
    var end = 0
    for piece in discs.flat_map(disc => disc.pieces.filter(piece => piece.file == file)) {
      expect piece.start == end and piece.size <= (medium.max_file else medium.capacity)
      end += piece.size
    }

    expect end == file.content.size
  }

  for at, disc in discs {
    expect disc.parcels == if at < packed.size { packed[at].parcels } else { [] }
    (load, least_piece) = if has_sectors {
      (load_of(files_on(disc), stamps, 16), 32)
    } else {
      (files_on(disc).sum(file => Int(file.content.size)), 1)
    }

    expect load <= medium.capacity
    if discs.size > max(packed.size, at + 1) { expect load + least_piece > medium.capacity }
  }
}

// ## The operator's copies

const two_copies = Copies { script: 5, order: 2, stamp: "0/with-script" }

fn bytes_beside_copies(whole: [Size], split: [Size]) -> Text {
  medium = Medium { capacity: 10 }
  var discs = pack(parcels_of(whole), [], medium, two_copies)
  add_pieces(edit discs, entries_of(split), [], medium)
  expect discs[0].copies == two_copies and discs[1..].all(disc => disc.copies is none)
  expect discs[0].stamps == [two_copies.stamp] and discs[1..].all(disc => disc.stamps.is_empty())
  "{discs.map(disc => disc.bytes_to_import())}"
}

test bytes_beside_copies {
  [3], []     => "[3]"
  [4], []     => "[0, 4]"
  [10, 2], [] => "[2, 10]"
  [1], [13]   => "[3, 10, 1]"
}

test "the copies are refused just when they break a limit" {
  // In sectors of 2, the stamp and its folder take 3, the copies 4 and 2, and their own stamp 1.
  (enough, too_little, reason) = each(
    (Medium { capacity: 7 }, Medium { capacity: 6 }, "7 bytes, which is more than a disc holds"),
    (
      Medium { capacity: 20, sector: 2 },
      Medium { capacity: 19, sector: 2 },
      "7 bytes, which is more than a disc holds in sectors, with the stamps",
    ),
    (
      Medium { capacity: 7, max_file: 5 },
      Medium { capacity: 7, max_file: 4 },
      "5 bytes, which is more than --max-file",
    ),
  )
  copies = each(two_copies, Copies { ..two_copies, script: 2, order: 5 })
  expect pack([], ["0/base"], enough, copies).size == 1
  expect pack([], ["0/base"], too_little, copies) fails NoRoomForCopies { .. }
  expect "{NoRoomForCopies { copies, medium: too_little }}".ends_with(reason)
}
