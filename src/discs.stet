// Divides files among discs.
import ./index { Content }

// A file to carry. Its path on the disc is also where it lands in the repository.
pub data Parcel { path: Text, content: Content }

pub type Disc { pub readonly parcels: List<Parcel>, pub readonly bytes: Size }
  claim @bytes == @parcels.sum(parcel => parcel.content.size)
  claim not @parcels.is_empty()

pub data TooLarge { parcel: Parcel }

pub TooLarge is Shown {
  fn text(self) -> Text {
    "{@parcel.path} has {@parcel.content.size.with_commas()} bytes, which is more than a disc holds"
  }
}

pub spec fn all_fit(discs: [Disc], capacity: Int) -> Bool {
  every disc in discs { disc.parcels.sum(parcel => parcel.content.size) <= capacity }
}

pub spec fn is_carried(discs: [Disc], parcel: Parcel) -> Bool {
  any disc in discs { disc.parcels.has(parcel) }
}

pub spec fn count_at(discs: [Disc], path: Str) -> Int {
  discs.sum(disc => disc.parcels.count(parcel => parcel.path == path))
}

fn Disc.add(edit self, parcel: Parcel) {
  @bytes += parcel.content.size
  @parcels.push(parcel)
}

// Puts the parcel on the first disc that has room, or else on a new one.
fn place(edit discs: List<Disc>, parcel: Parcel, capacity: Size) {
  proved require parcel.content.size <= capacity and all_fit(discs, capacity)
  claim all_fit(discs, capacity)
  claim every other: Parcel {
    is_carried(discs, other) == (other == parcel or is_carried(old discs, other))
  }

  claim every path: Text {
    count_at(discs, path) == count_at(old discs, path) + Int(parcel.path == path)
  }

  if discs.find_where(disc => disc.bytes + parcel.content.size <= capacity) is some(at) {
    discs[at].add(parcel)
  } else {
    discs.push(Disc { parcels: [parcel], bytes: parcel.content.size })
  }
}

// The largest parcels go first, so that the small ones fill the gaps.
pub fn pack(parcels: [Parcel], capacity: Size) -> List<Disc> {
  claim fails == parcels.any(parcel => parcel.content.size > capacity)
  claim if succeeds { all_fit(result, capacity) }
  claim if succeeds {
    every parcel in parcels { is_carried(result, parcel) }
  }

  claim if succeeds {
    every disc in result {
      every parcel in disc.parcels { parcels.has(parcel) }
    }
  }

  claim if succeeds {
    every path: Text {
      count_at(result, path) == parcels.count(parcel => parcel.path == path)
    }
  }

  largest_first = parcels.sorted_by(parcel => -parcel.content.size)
  var discs = List<Disc>()
  for at, parcel in largest_first {
    invariant every path: Text {
      count_at(discs, path) == largest_first[..at].count(other => other.path == path)
    }

    if parcel.content.size > capacity { fail TooLarge { parcel } }
    place(edit discs, parcel, capacity)
  }

  discs
}
