// Divides files among discs.
import ./edition { folders_above, is_below }
import ./index { Content, Entry }

// A file to carry. Its path on the disc is also where it lands in the repository.
pub data Parcel { path: Text, content: Content }

pub type PositiveSize = Size where it > 0

// The `size` bytes from `start` of a file that's split. It's carried in the stamps' folder, so it
// needs none of its own.
pub data Piece { file: Entry, start: Size, size: PositiveSize }

// The bytes that the first disc keeps for the operator's copies of import.sh and the import order.
// They're at its top, and that disc has `stamp` as well as the stamps of every other.
pub data Copies { script: Size, order: Size, stamp: Text }

// The kind of disc that's used. Without a sector's size, only the files' bytes count.
pub data Medium { capacity: Size, sector: PositiveSize? = none, max_file: PositiveSize? = none }

// A disc has just its parcels, pieces and copies, the empty files at `stamps`, and the folders
// above those.
pub type Disc {
  pub readonly parcels: List<Parcel>,
  pub readonly pieces: List<Piece>,
  pub readonly copies: Copies?,
  pub readonly stamps: List<Text>,
  bytes: Size,
  folders: Set<Text>,
  medium: Medium,
  sectors: Int,  // of the parcels, pieces and copies, or 0 if the medium has none
}
  claim @bytes
    == @parcels.sum(parcel => parcel.content.size)
      + @pieces.sum(piece => piece.size)
      + bytes_kept(@copies)
  claim if @medium.sector is some(sector) {
    @sectors
      == @parcels.sum(parcel => parcel.content.size.ceil_div(sector) + 1)
        + @pieces.sum(piece => piece.size.ceil_div(sector) + 1)
        + sectors_kept(@copies, sector)
  }
  claim if @medium.sector is some(sector) { @bytes <= @sectors * sector }
  claim if @copies is some(kept) { @stamps.has(kept.stamp) }
  claim every folder: Text {
    @folders.has(folder)
      == ((any parcel in @parcels { is_below(parcel.path, folder) })
        or any stamp in @stamps { is_below(stamp, folder) })
  }

pub data TooLarge { parcel: Parcel, medium: Medium }

pub TooLarge is Shown {
  fn text(self) -> Text {
    size = @parcel.content.size.with_commas()
    if not @medium.allows(@parcel.content.size) {
      return "{@parcel.path} has {size} bytes, which is more than --max-file"
    }

    counting = if @medium.sector is none {
      ""
    } else {
      " in sectors, with its folders and the stamps"
    }

    "{@parcel.path} has {size} bytes, which is more than a disc holds{counting}"
  }
}

pub data NoRoomForCopies { copies: Copies, medium: Medium }

pub NoRoomForCopies is Shown {
  fn text(self) -> Text {
    larger = max(@copies.script, @copies.order)
    if not @medium.allows(larger) {
      return "--with-script adds a file of {larger.with_commas()} bytes, which is more than --max-file"
    }

    size = (@copies.script + @copies.order).with_commas()
    counting = if @medium.sector is none { "" } else { " in sectors, with the stamps" }
    "--with-script adds at least {size} bytes, which is more than a disc holds{counting}"
  }
}

spec fn bytes_kept(copies: Copies?) -> Int {
  if copies is some(kept) { kept.script + kept.order } else { 0 }
}

spec fn sectors_kept(copies: Copies?, sector: PositiveSize) -> Int {
  kept = copies else return 0
  (kept.script.ceil_div(sector) + 1) + (kept.order.ceil_div(sector) + 1)
}

pub spec fn all_fit(discs: [Disc], capacity: Int) -> Bool {
  every disc in discs {
    disc.parcels.sum(parcel => parcel.content.size)
        + disc.pieces.sum(piece => piece.size)
        + bytes_kept(disc.copies)
      <= capacity
  }
}

// Each file takes whole sectors and one more, even an empty one, and each folder takes two.
pub spec fn Disc.load(self, sector: PositiveSize) -> Int {
  files = @parcels.sum(parcel => parcel.content.size.ceil_div(sector) + 1)
    + @pieces.sum(piece => piece.size.ceil_div(sector) + 1)
    + sectors_kept(@copies, sector)
    + @stamps.size
  (files + 2 * @folders.size) * sector
}

pub spec fn loads_fit(discs: [Disc], medium: Medium) -> Bool {
  every disc in discs {
    if medium.sector is some(sector) { disc.load(sector) <= medium.capacity }
  }
}

pub spec fn files_fit(discs: [Disc], medium: Medium) -> Bool {
  every disc in discs {
    if medium.max_file is some(most) {
      (every parcel in disc.parcels { parcel.content.size <= most })
        and (every piece in disc.pieces { piece.size <= most })
        and if disc.copies is some(kept) { kept.script <= most and kept.order <= most }
    }
  }
}

pub spec fn none_is_blank(discs: [Disc]) -> Bool {
  every disc in discs {
    not (disc.parcels.is_empty() and disc.pieces.is_empty() and disc.copies is none)
  }
}

// The first disc has just these copies, and no other has any.
pub spec fn has_copies(discs: [Disc], copies: Copies?) -> Bool {
  (copies is none or discs.size > 0) and every at, disc in discs {
    disc.copies == if at == 0 { copies } else { none }
  }
}

pub spec fn is_carried(discs: [Disc], parcel: Parcel) -> Bool {
  any disc in discs { disc.parcels.has(parcel) }
}

pub spec fn count_at(discs: [Disc], path: Str) -> Int {
  discs.sum(disc => disc.parcels.count(parcel => parcel.path == path))
}

// How many pieces have the byte at `offset` in `file`.
pub spec fn pieces_with_byte(discs: [Disc], file: Entry, offset: Int) -> Int {
  discs.sum(disc => disc.pieces.count(piece => piece.has_byte(file, offset)))
}

spec fn Piece.has_byte(self, file: Entry, offset: Int) -> Bool {
  @file == file and @start <= offset < @start + @size
}

fn Medium.allows(self, size: Size) -> Bool { @limited(size) == size }

fn Medium.limited(self, size: Size) -> Size { min(size, @max_file else size) }

fn Medium.sectors_for(self, size: Size) -> Int {
  if @sector is some(sector) { size.ceil_div(sector) + 1 } else { 0 }
}

fn folders_of(paths: [Text]) -> Set<Text> {
  claim every folder: Text {
    result.has(folder) == any path in paths { is_below(path, folder) }
  }

  var folders = Set<Text>()
  for path in paths { folders.extend(folders_above(path)) }
  folders
}

fn Parcel.folders(self) -> Set<Text> { Set.of(folders_above(@path)) }

// A disc that has only the stamps.
fn Disc.blank(stamps: [Text], medium: Medium) -> Disc {
  claim result.stamps == stamps and result.medium == medium
  claim result.parcels.is_empty() and result.pieces.is_empty() and result.copies is none

  Disc {
    parcels: [],
    pieces: [],
    copies: none,
    stamps,
    bytes: 0,
    folders: folders_of(stamps),
    medium,
    sectors: 0,
  }
}

fn Disc.of_copies(copies: Copies, stamps: [Text], medium: Medium) -> Disc {
  claim result.copies == copies
    and result.stamps == stamps + [copies.stamp]
    and result.medium == medium
  claim result.parcels.is_empty() and result.pieces.is_empty()

  Disc {
    ..Disc.blank(stamps + [copies.stamp], medium),
    copies,
    bytes: copies.script + copies.order,
    sectors: medium.sectors_for(copies.script) + medium.sectors_for(copies.order),
  }
}

// The copies stay on the disc.
pub fn Disc.bytes_to_import(self) -> Int {
  @parcels.sum(parcel => parcel.content.size) + @pieces.sum(piece => piece.size)
}

fn Disc.free_sectors(self, sector: PositiveSize) -> Int {
  @medium.capacity / sector - @sectors - @stamps.size - 2 * @folders.size
}

fn Disc.fits(self) -> Bool {
  claim result
    == (all_fit([self], @medium.capacity)
      and loads_fit([self], @medium)
      and files_fit([self], @medium))

  if @medium.sector is some(sector) and @free_sectors(sector) < 0 { return false }
  if @copies is some(kept) and not @medium.allows(max(kept.script, kept.order)) { return false }
  @bytes <= @medium.capacity
    and @parcels.all(parcel => @medium.allows(parcel.content.size))
    and @pieces.all(piece => @medium.allows(piece.size))
}

// The most bytes that one more file can have, if it's beside the stamps.
fn Disc.room(self) -> Size {
  bytes = if @medium.sector is some(sector) {
    (@free_sectors(sector) - 1) * sector
  } else {
    @medium.capacity - @bytes
  }

  @medium.limited(max(bytes, 0))
}

// The same, if it has a disc to itself.
pub fn Medium.room_beside(self, stamps: [Text]) -> Size { Disc.blank(stamps, self).room() }

// Whether one more file fits, if it has that size and is below those folders.
fn Disc.has_room(self, size: Size, folders: Set<Text>) -> Bool {
  if @bytes + size > @medium.capacity or not @medium.allows(size) { return false }
  sector = @medium.sector else return true
  spare = @free_sectors(sector) - @medium.sectors_for(size)

  // Most discs are full or have plenty of room, and needn't have their folders looked up.
  if spare < 0 { return false }
  spare >= 2 * folders.size or spare >= 2 * folders.difference(@folders).size
}

// Whether the parcel fits a disc that has only the stamps besides.
pub fn Medium.holds(self, parcel: Parcel, stamps: [Text]) -> Bool {
  claim if @sector is none { result == (parcel.content.size <= @limited(@capacity)) }
  claim if @sector is some(sector) {
    result
      == (@allows(parcel.content.size)
        and (
          parcel.content.size.ceil_div(sector) + 1 + stamps.size
            + 2 * folders_of(stamps).union(parcel.folders()).size
        ) * sector <= @capacity)
  }

  Disc.blank(stamps, self).has_room(parcel.content.size, parcel.folders())
}

// Whether the copies fit a disc that has only the stamps besides.
pub fn Medium.holds_copies(self, copies: Copies, stamps: [Text]) -> Bool {
  Disc.of_copies(copies, stamps, self).fits()
}

fn Disc.add_parcel(edit self, parcel: Parcel, folders: Set<Text>) {
  proved require every folder: Text { folders.has(folder) == is_below(parcel.path, folder) }
  proved require @fits() and @has_room(parcel.content.size, folders)
  claim @fits() and @medium == old @medium and @stamps == old @stamps
  claim @parcels == old @parcels + [parcel] and @pieces == old @pieces and @copies == old @copies

  @folders.add_all(folders)
  @bytes += parcel.content.size
  @sectors += @medium.sectors_for(parcel.content.size)
  @parcels.push(parcel)
}

// Puts the parcel on the first disc that has room, or else on a new one.
fn place(edit discs: List<Disc>, parcel: Parcel, stamps: [Text], medium: Medium) {
  proved require are_ready(discs, stamps, medium)
  proved require every disc in discs { disc.pieces.is_empty() }
  claim fails == not medium.holds(parcel, stamps)
  claim are_ready(discs, stamps, medium)
  claim every disc in discs { disc.pieces.is_empty() }
  claim every copies: Copies? {
    if has_copies(old discs, copies) { has_copies(discs, copies) }
  }

  claim if succeeds {
    every other: Parcel {
      is_carried(discs, other) == (other == parcel or is_carried(old discs, other))
    }
  }

  claim if succeeds {
    every path: Text {
      count_at(discs, path) == count_at(old discs, path) + Int(parcel.path == path)
    }
  }

  if not medium.holds(parcel, stamps) { fail TooLarge { parcel, medium } }

  folders = parcel.folders()
  if discs.find_where(disc => disc.has_room(parcel.content.size, folders)) is some(at) {
    discs[at].add_parcel(parcel, folders)
  } else {
    var disc = Disc.blank(stamps, medium)
    disc.add_parcel(parcel, folders)
    discs.push(disc)
  }
}

// They're all of one kind and have the right stamps, and none is blank or too full.
pub spec fn are_ready(discs: [Disc], stamps: [Text], medium: Medium) -> Bool {
  none_is_blank(discs) and every disc in discs {
    disc.medium == medium
      and disc.fits()
      and disc.stamps == if disc.copies is some(kept) { stamps + [kept.stamp] } else { stamps }
  }
}

// Any copies go first, and then the largest parcels, so that the small ones fill the gaps.
pub fn pack(
  parcels: [Parcel],
  stamps: [Text],
  medium: Medium,
  copies: Copies? = none,
) -> List<Disc> {
  claim fails
    == (parcels.any(parcel => not medium.holds(parcel, stamps))
      or (copies is some(kept) and not Disc.of_copies(kept, stamps, medium).fits()))
  claim if medium.sector is none {
    fails
      == (parcels.any(parcel => {
        parcel.content.size > medium.capacity
          or (medium.max_file is some(most) and parcel.content.size > most)
      })
        or (copies is some(kept)
          and (kept.script + kept.order > medium.capacity
            or (medium.max_file is some(most) and (kept.script > most or kept.order > most)))))
  }

  claim if succeeds { all_fit(result, medium.capacity) }
  claim if succeeds { loads_fit(result, medium) }
  claim if succeeds { files_fit(result, medium) }
  claim if succeeds { are_ready(result, stamps, medium) }
  claim if succeeds { has_copies(result, copies) }
  claim if succeeds {
    every disc in result { disc.pieces.is_empty() }
  }

  claim if succeeds {
    every parcel in parcels { is_carried(result, parcel) }
  }

  claim if succeeds {
    every disc in result {
      every parcel in disc.parcels { parcels.has(parcel) }
    }
  }

  claim if succeeds {
    every path: Text {
      count_at(result, path) == parcels.count(parcel => parcel.path == path)
    }
  }

  largest_first = parcels.sorted_by(parcel => -parcel.content.size)
  var discs = List<Disc>()
  if copies is some(kept) {
    if not medium.holds_copies(kept, stamps) { fail NoRoomForCopies { copies: kept, medium } }
    discs.push(Disc.of_copies(kept, stamps, medium))
  }

  for at, parcel in largest_first {
    // After each parcel, the discs so far are a sound packing of the parcels so far.
    invariant are_ready(discs, stamps, medium) and has_copies(discs, copies)
    invariant every other in largest_first[..at] { medium.holds(other, stamps) }
    invariant every other: Parcel { is_carried(discs, other) == largest_first[..at].has(other) }
    invariant every path: Text {
      count_at(discs, path) == largest_first[..at].count(other => other.path == path)
    }

    place(edit discs, parcel, stamps, medium)
  }

  discs
}

fn Disc.add_piece(edit self, piece: Piece) {
  proved require @fits() and piece.size <= @room()
  claim @fits() and @medium == old @medium and @stamps == old @stamps
  claim @parcels == old @parcels and @pieces == old @pieces + [piece] and @copies == old @copies

  @bytes += piece.size
  @sectors += @medium.sectors_for(piece.size)
  @pieces.push(piece)
}

// The parcels are still carried, as often as they were, and any copies are where they were.
pub spec fn keeps_parcels_and_copies(before: [Disc], after: [Disc]) -> Bool {
  (every parcel: Parcel { is_carried(after, parcel) == is_carried(before, parcel) })
    and (every path: Text { count_at(after, path) == count_at(before, path) })
    and every copies: Copies? {
      if has_copies(before, copies) { has_copies(after, copies) }
    }
}

// Each byte of `file` from `start` up to `end` is in one more piece, and no other byte is.
spec fn gains_bytes(before: [Disc], after: [Disc], file: Entry, start: Int, end: Int) -> Bool {
  every other: Entry, offset: Int {
    pieces_with_byte(after, other, offset)
      == pieces_with_byte(before, other, offset) + Int(other == file and start <= offset < end)
  }
}

// Puts as much of `file` from `start` as it can on the first disc that has any room, or else on a
// new one. Returns the size of that piece.
fn cut_piece(
  edit discs: List<Disc>,
  file: Entry,
  start: Size,
  stamps: [Text],
  medium: Medium,
) -> PositiveSize {
  proved require start < file.content.size and are_ready(discs, stamps, medium)
  claim if fails { medium.room_beside(stamps) == 0 }
  claim are_ready(discs, stamps, medium) and keeps_parcels_and_copies(old discs, discs)
  claim if succeeds { start + result <= file.content.size }
  claim if succeeds { gains_bytes(old discs, discs, file, start, start + result) }

  rest = file.content.size - start
  if discs.find_where(disc => disc.room() > 0) is some(at) {
    size = min(rest, discs[at].room())
    discs[at].add_piece(Piece { file, start, size })
    return size
  }

  var disc = Disc.blank(stamps, medium)
  size = PositiveSize.of(min(rest, disc.room()))
    else fail TooLarge { parcel: Parcel { path: file.path, content: file.content }, medium }
  disc.add_piece(Piece { file, start, size })
  discs.push(disc)
  size
}

fn cut(edit discs: List<Disc>, file: Entry, stamps: [Text], medium: Medium) {
  proved require are_ready(discs, stamps, medium)
  claim if fails { medium.room_beside(stamps) == 0 }
  claim are_ready(discs, stamps, medium) and keeps_parcels_and_copies(old discs, discs)
  claim if succeeds { gains_bytes(old discs, discs, file, 0, file.content.size) }

  var start: Size = 0
  while start < file.content.size { start += cut_piece(edit discs, file, start, stamps, medium) }
}

// Cuts `files` into pieces that use up the room that's left, and adds discs for the rest.
pub fn add_pieces(edit discs: List<Disc>, files: [Entry], stamps: [Text], medium: Medium) {
  proved require are_ready(discs, stamps, medium)
  claim if fails { medium.room_beside(stamps) == 0 }
  claim are_ready(discs, stamps, medium) and keeps_parcels_and_copies(old discs, discs)

  // Each byte of each file goes into one piece, and nothing else goes into any.
  claim if succeeds {
    every file: Entry, offset: Int {
      pieces_with_byte(discs, file, offset)
        == pieces_with_byte(old discs, file, offset)
          + files.count(other => other == file and 0 <= offset < file.content.size)
    }
  }

  for file in files { cut(edit discs, file, stamps, medium) }
}
