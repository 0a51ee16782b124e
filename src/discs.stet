// Divides files among discs.
import ./edition { folders_above, is_below }
import ./index { Content }

// A file to carry. Its path on the disc is also where it lands in the repository.
pub data Parcel { path: Text, content: Content }

pub type PositiveSize = Size where it > 0

// The kind of disc that's used. Without a sector's size, only the files' bytes count.
pub data Medium { capacity: Size, sector: PositiveSize? = none }

// A disc has just its parcels, the empty files at `stamps`, and the folders above those.
pub type Disc {
  pub readonly parcels: List<Parcel>,
  pub readonly stamps: List<Text>,
  pub readonly bytes: Size,
  folders: Set<Text>,
}
  claim @bytes == @parcels.sum(parcel => parcel.content.size)
  claim not @parcels.is_empty()
  claim every folder: Text {
    @folders.has(folder)
      == ((any parcel in @parcels { is_below(parcel.path, folder) })
        or any stamp in @stamps { is_below(stamp, folder) })
  }

pub data TooLarge { parcel: Parcel }

pub TooLarge is Shown {
  fn text(self) -> Text {
    "{@parcel.path} has {@parcel.content.size.with_commas()} bytes, which is more than a disc holds"
  }
}

pub spec fn all_fit(discs: [Disc], capacity: Int) -> Bool {
  every disc in discs { disc.parcels.sum(parcel => parcel.content.size) <= capacity }
}

// Each file takes whole sectors and one more, even an empty one, and each folder takes two.
pub spec fn Disc.load(self, sector: PositiveSize) -> Int {
  files = @parcels.sum(parcel => parcel.content.size.ceil_div(sector) + 1) + @stamps.size
  (files + 2 * @folders.size) * sector
}

pub spec fn loads_fit(discs: [Disc], medium: Medium) -> Bool {
  every disc in discs {
    if medium.sector is some(sector) { disc.load(sector) <= medium.capacity }
  }
}

pub spec fn is_carried(discs: [Disc], parcel: Parcel) -> Bool {
  any disc in discs { disc.parcels.has(parcel) }
}

pub spec fn count_at(discs: [Disc], path: Str) -> Int {
  discs.sum(disc => disc.parcels.count(parcel => parcel.path == path))
}

fn Disc.of(parcel: Parcel, stamps: [Text]) -> Disc {
  var folders = Set.of(folders_above(parcel.path))
  for stamp in stamps { folders.extend(folders_above(stamp)) }
  Disc { parcels: [parcel], stamps, bytes: parcel.content.size, folders }
}

fn Disc.add(edit self, parcel: Parcel) {
  @folders.extend(folders_above(parcel.path))
  @bytes += parcel.content.size
  @parcels.push(parcel)
}

// Puts the parcel on the first disc that has room, or else on a new one.
fn place(edit discs: List<Disc>, parcel: Parcel, stamps: [Text], capacity: Size) {
  proved require parcel.content.size <= capacity and all_fit(discs, capacity)
  claim all_fit(discs, capacity)
  claim every other: Parcel {
    is_carried(discs, other) == (other == parcel or is_carried(old discs, other))
  }

  claim every path: Text {
    count_at(discs, path) == count_at(old discs, path) + Int(parcel.path == path)
  }

  if discs.find_where(disc => disc.bytes + parcel.content.size <= capacity) is some(at) {
    discs[at].add(parcel)
  } else {
    discs.push(Disc.of(parcel, stamps))
  }
}

// The largest parcels go first, so that the small ones fill the gaps.
pub fn pack(parcels: [Parcel], stamps: [Text], medium: Medium) -> List<Disc> {
  claim fails == parcels.any(parcel => parcel.content.size > medium.capacity)
  claim if succeeds { all_fit(result, medium.capacity) }
  claim if succeeds { loads_fit(result, medium) }
  claim if succeeds {
    every parcel in parcels { is_carried(result, parcel) }
  }

  claim if succeeds {
    every disc in result {
      every parcel in disc.parcels { parcels.has(parcel) }
    }
  }

  claim if succeeds {
    every path: Text {
      count_at(result, path) == parcels.count(parcel => parcel.path == path)
    }
  }

  largest_first = parcels.sorted_by(parcel => -parcel.content.size)
  var discs = List<Disc>()
  for at, parcel in largest_first {
    invariant every path: Text {
      count_at(discs, path) == largest_first[..at].count(other => other.path == path)
    }

    if parcel.content.size > medium.capacity { fail TooLarge { parcel } }
    place(edit discs, parcel, stamps, medium.capacity)
  }

  discs
}
