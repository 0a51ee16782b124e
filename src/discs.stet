// Divides files among discs.
import ./edition { folders_above, is_below }
import ./index { Content }

// A file to carry. Its path on the disc is also where it lands in the repository.
pub data Parcel { path: Text, content: Content }

pub type PositiveSize = Size where it > 0

// The kind of disc that's used. Without a sector's size, only the files' bytes count.
pub data Medium { capacity: Size, sector: PositiveSize? = none, max_file: PositiveSize? = none }

// A disc has just its parcels, the empty files at `stamps`, and the folders above those.
pub type Disc {
  pub readonly parcels: List<Parcel>,
  pub readonly stamps: List<Text>,
  pub readonly bytes: Size,
  folders: Set<Text>,
  medium: Medium,
  parcel_sectors: Int,  // 0 if the medium has no sectors
}
  claim @bytes == @parcels.sum(parcel => parcel.content.size)
  claim if @medium.sector is some(sector) {
    @parcel_sectors == @parcels.sum(parcel => parcel.content.size.ceil_div(sector) + 1)
  }
  claim not @parcels.is_empty()
  claim every folder: Text {
    @folders.has(folder)
      == ((any parcel in @parcels { is_below(parcel.path, folder) })
        or any stamp in @stamps { is_below(stamp, folder) })
  }

pub data TooLarge { parcel: Parcel, medium: Medium }

pub TooLarge is Shown {
  fn text(self) -> Text {
    size = @parcel.content.size.with_commas()
    if not @medium.allows(@parcel.content.size) {
      return "{@parcel.path} has {size} bytes, which is more than --max-file"
    }

    counting = if @medium.sector is none {
      ""
    } else {
      " in sectors, with its folders and the stamps"
    }

    "{@parcel.path} has {size} bytes, which is more than a disc holds{counting}"
  }
}

pub spec fn all_fit(discs: [Disc], capacity: Int) -> Bool {
  every disc in discs { disc.parcels.sum(parcel => parcel.content.size) <= capacity }
}

// Each file takes whole sectors and one more, even an empty one, and each folder takes two.
pub spec fn Disc.load(self, sector: PositiveSize) -> Int {
  files = @parcels.sum(parcel => parcel.content.size.ceil_div(sector) + 1) + @stamps.size
  (files + 2 * @folders.size) * sector
}

pub spec fn loads_fit(discs: [Disc], medium: Medium) -> Bool {
  every disc in discs {
    if medium.sector is some(sector) { disc.load(sector) <= medium.capacity }
  }
}

pub spec fn files_fit(discs: [Disc], medium: Medium) -> Bool {
  every disc in discs {
    if medium.max_file is some(most) {
      every parcel in disc.parcels { parcel.content.size <= most }
    }
  }
}

pub spec fn is_carried(discs: [Disc], parcel: Parcel) -> Bool {
  any disc in discs { disc.parcels.has(parcel) }
}

pub spec fn count_at(discs: [Disc], path: Str) -> Int {
  discs.sum(disc => disc.parcels.count(parcel => parcel.path == path))
}

fn Medium.allows(self, size: Size) -> Bool { @limited(size) == size }

fn Medium.limited(self, size: Size) -> Size { min(size, @max_file else size) }

fn Medium.sectors_for(self, parcel: Parcel) -> Int {
  if @sector is some(sector) { parcel.content.size.ceil_div(sector) + 1 } else { 0 }
}

fn folders_of(paths: [Text]) -> Set<Text> {
  claim every folder: Text {
    result.has(folder) == any path in paths { is_below(path, folder) }
  }

  var folders = Set<Text>()
  for path in paths { folders.extend(folders_above(path)) }
  folders
}

// The most bytes that a file can have, if it's beside the stamps and has a disc to itself.
pub fn Medium.room_beside(self, stamps: [Text]) -> Size {
  sector = @sector else return @limited(@capacity)
  sectors = @capacity / sector - stamps.size - 2 * folders_of(stamps).size - 1
  @limited(max(sectors, 0) * sector)
}

fn Disc.of(parcel: Parcel, stamps: [Text], medium: Medium) -> Disc {
  claim result.parcels == [parcel] and result.stamps == stamps and result.medium == medium

  Disc {
    parcels: [parcel],
    stamps,
    bytes: parcel.content.size,
    folders: folders_of(stamps).union(Set.of(folders_above(parcel.path))),
    medium,
    parcel_sectors: medium.sectors_for(parcel),
  }
}

fn Disc.free_sectors(self, sector: PositiveSize) -> Int {
  @medium.capacity / sector - @parcel_sectors - @stamps.size - 2 * @folders.size
}

fn Disc.fits(self) -> Bool {
  claim result
    == (all_fit([self], @medium.capacity)
      and loads_fit([self], @medium)
      and files_fit([self], @medium))

  if @medium.sector is some(sector) and @free_sectors(sector) < 0 { return false }
  @bytes <= @medium.capacity and @parcels.all(parcel => @medium.allows(parcel.content.size))
}

// Whether all of `other`'s parcels can be added.
fn Disc.has_room(self, other: Disc) -> Bool {
  if @bytes + other.bytes > @medium.capacity { return false }
  sector = @medium.sector else return true
  spare = @free_sectors(sector) - other.parcel_sectors

  // Most discs are full, and needn't have their folders looked up.
  spare >= 0 and spare >= 2 * other.folders.difference(@folders).size
}

fn Disc.merge(edit self, other: Disc) {
  proved require other.medium == @medium and other.stamps == @stamps and @has_room(other)
  proved require @fits() and other.fits()
  claim @fits() and @medium == old @medium and @stamps == old @stamps
  claim @parcels == old @parcels + other.parcels

  @folders.add_all(other.folders)
  @bytes += other.bytes
  @parcel_sectors += other.parcel_sectors
  @parcels.extend(other.parcels)
}

// Moves the parcel that's `alone` on a disc to the first one that has room, or else adds its disc.
fn place(edit discs: List<Disc>, take alone: Disc) {
  proved require alone.parcels.size == 1 and alone.fits()
  proved require every disc in discs { disc.is_like(alone) and disc.fits() }
  claim every disc in discs { disc.is_like(alone) and disc.fits() }
  claim every other: Parcel {
    is_carried(discs, other) == (other == alone.parcels[0] or is_carried(old discs, other))
  }

  claim every path: Text {
    count_at(discs, path) == count_at(old discs, path) + Int(alone.parcels[0].path == path)
  }

  if discs.find_where(disc => disc.has_room(alone)) is some(at) {
    discs[at].merge(alone)
  } else {
    discs.push(alone)
  }
}

spec fn Disc.is_like(self, other: Disc) -> Bool {
  @medium == other.medium and @stamps == other.stamps
}

// The largest parcels go first, so that the small ones fill the gaps.
pub fn pack(parcels: [Parcel], stamps: [Text], medium: Medium) -> List<Disc> {
  claim fails == parcels.any(parcel => not Disc.of(parcel, stamps, medium).fits())
  claim if medium.sector is none {
    fails == parcels.any(parcel => {
      parcel.content.size > medium.capacity
        or (medium.max_file is some(most) and parcel.content.size > most)
    })
  }

  claim if succeeds { all_fit(result, medium.capacity) }
  claim if succeeds { loads_fit(result, medium) }
  claim if succeeds { files_fit(result, medium) }
  claim if succeeds {
    every parcel in parcels { is_carried(result, parcel) }
  }

  claim if succeeds {
    every disc in result {
      every parcel in disc.parcels { parcels.has(parcel) }
    }
  }

  claim if succeeds {
    every path: Text {
      count_at(result, path) == parcels.count(parcel => parcel.path == path)
    }
  }

  largest_first = parcels.sorted_by(parcel => -parcel.content.size)
  var discs = List<Disc>()
  for at, parcel in largest_first {
    invariant every disc in discs {
      disc.medium == medium and disc.stamps == stamps and disc.fits()
    }

    invariant every other in largest_first[..at] { Disc.of(other, stamps, medium).fits() }
    invariant every other: Parcel { is_carried(discs, other) == largest_first[..at].has(other) }
    invariant every path: Text {
      count_at(discs, path) == largest_first[..at].count(other => other.path == path)
    }

    alone = Disc.of(parcel, stamps, medium)
    if not alone.fits() { fail TooLarge { parcel, medium } }
    place(edit discs, alone)
  }

  discs
}
