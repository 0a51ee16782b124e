fn parcels_of(sizes: [Size]) -> List<Parcel> {
  List.filled_by(sizes.size, at => {
    Parcel { path: "{at}", content: Content { size: sizes[at], sha256: [0; 32] } }
  })
}

fn packed_sizes(sizes: [Size], capacity: Size) -> Text {
  discs = pack(parcels_of(sizes), [], Medium { capacity })
  "{discs.map(disc => disc.parcels.map(parcel => parcel.content.size))}"
}

test packed_sizes {
  [], 10                 => "[]"
  [10, 0], 10            => "[[10, 0]]"
  [10, 1], 10            => "[[10], [1]]"
  [3, 3, 3, 7, 7, 7], 10 => "[[7, 3], [7, 3], [7, 3]]"
}

test "a file that's one byte too large is refused" {
  expect pack(parcels_of([1, 11]), [], Medium { capacity: 10 }) fails TooLarge {
    parcel: Parcel { path: "1", .. },
  }
}

test "each file is carried once, and no two discs could have been one" (sizes: List<u8>) {
  parcels = parcels_of(sizes.map(size => Size(size)))
  discs = pack(parcels, [], Medium { capacity: 300 })
  expect discs.flat_map(disc => disc.parcels.map(parcel => parcel.path)).sorted()
    == parcels.map(parcel => parcel.path).sorted()

  for at, disc in discs {
    expect disc.bytes <= 300
    expect discs[..at].all(earlier => earlier.bytes + disc.bytes > 300)
  }
}
