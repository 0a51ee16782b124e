// Decides what goes on each disc.
//
// A disc is imported by copying it over the repository, and never changes a file of the installed
// edition. (If a file that no index lists is in the way, the import sets that aside.) Indexes and
// replacements land in an incoming folder, as do the pieces of files that are too large, and take
// their places in one switch after the last disc. So the import can stop after any disc, even if
// the replacements alone fill several.
import ./delta { Delta }
import ./discs {
  Copies, Disc, Medium, Parcel, all_fit, count_at, files_fit, is_carried, loads_fit,
  pieces_with_byte,
}
import ./edition { Edition, Tree, is_below }
import ./import_order
import ./incoming { Deletion, ListFile, lines_of, names_differ, split_list, waiting_path }
import ./index { Content, Entry, RepoPath, Top }
import ./script
import ./stamps

// `base` is the top index that's inside, if any. `split` has those of the changed files that are
// carried in pieces, sorted by path.
pub type Plan {
  pub readonly base: Top?,
  pub readonly target: Edition,
  pub readonly changes: Delta,
  pub readonly split: List<Entry>,
  pub readonly lists: List<ListFile>,
  pub readonly discs: List<Disc>,
}

pub fn Plan.has_script(self) -> Bool { @discs.first()?.copies is not none }

pub fn is_newer(number: u64, inside: Edition?) -> Bool {
  if inside is some(installed) { number > installed.top.edition } else { true }
}

// This is the very plan that `make` gives, so all of its claims hold for these arguments.
pub spec fn Plan.is_made_for(self, inside: Edition?, medium: Medium, with_script: Bool) -> Bool {
  opaque
  (if inside is some(installed) { @target.top.edition > installed.top.edition })
    and make(inside, @target, medium, with_script) returns made
    and identical(self, made)
}

// A file that the switch reads as a part of that list has `path` as one of its lines.
pub spec fn is_in_list(path: Str, list: Deletion, number: u64, lists: [ListFile]) -> Bool {
  any file in lists {
    file.is_part_of(number, list) and lines_of(file.text).has(path)
  }
}

spec fn are_all_parts(lists: [ListFile], number: u64) -> Bool {
  every file in lists {
    file.is_part_of(number, :obsolete) or file.is_part_of(number, :in_the_way)
  }
}

fn lists_for(number: u64, changes: Delta, part_size: Size) -> List<ListFile> {
  proved require every path in changes.in_the_way { not path.has('\n') }
  claim every path: Text {
    is_in_list(path, :obsolete, number, result) == any other in changes.obsolete { other == path }
  }

  claim every path: Text {
    is_in_list(path, :in_the_way, number, result) == changes.in_the_way.has(path)
  }

  claim names_differ(result) and are_all_parts(result, number)

  proof incoming.names_are_apart(number)
  split_list(number, :obsolete, changes.obsolete, part_size)
    + split_list(number, :in_the_way, changes.in_the_way.keys().sorted(), part_size)
}

// `whole` is how the file would be carried otherwise.
fn must_split(entry: Entry, whole: Parcel, stamp_paths: [Text], medium: Medium) -> Bool {
  entry.path != index.top_path and entry.content.size > 0 and not medium.holds(whole, stamp_paths)
}

fn files_to_split(number: u64, changes: Delta, stamp_paths: [Text], medium: Medium) -> List<Entry> {
  proved require changes.carries_each_once()
  claim every entry: Entry { result.count(other => other == entry) <= 1 }
  claim every entry in result {
    changes.carries(entry) and entry.content.size > 0 and entry.path != "index"
  }

  claim if medium.sector is none {
    every entry in result {
      entry.content.size > medium.capacity
        or (medium.max_file is some(most) and entry.content.size > most)
    }
  }

  added = changes.added.filter(entry => must_split(entry, in_place(entry), stamp_paths, medium))
  held =
    changes.held.filter(entry => must_split(entry, waiting(number, entry), stamp_paths, medium))
  prove every entry: Entry {
    (changes.added + changes.held).count(other => other == entry) <= 1
  } by {
    each_entry_once(changes.added + changes.held)
  }

  prove every entry: Entry {
    added.count(other => other == entry) <= changes.added.count(other => other == entry)
  }

  prove every entry: Entry {
    held.count(other => other == entry) <= changes.held.count(other => other == entry)
  }

  (added + held).sorted_by(entry => entry.path[..])
}

proof fn each_entry_once(entries: [Entry]) {
  require every at, entry in entries {
    every earlier in 0..at { entries[earlier].path != entry.path }
  }

  claim every entry: Entry { entries.count(other => other == entry) <= 1 }
}

spec fn is_in_copies_way(path: Str) -> Bool {
  opaque
  path == "import.sh"
    or is_below(path, "import.sh")
    or path == "import-order.txt"
    or is_below(path, "import-order.txt")
}

// A whole copy of the file would be carried at `path`.
spec fn is_place_of(path: Str, number: u64, entry: Entry) -> Bool {
  path == entry.path or path == incoming.waits_at(number, entry.path)
}

// All that's carried whole.
fn parcels_for(number: u64, changes: Delta, split: [Entry], lists: [ListFile]) -> List<Parcel> {
  proved require changes.carries_each_once()
  proved require every entry in split { changes.carries(entry) }
  proved require names_differ(lists), are_all_parts(lists, number)
  claim every parcel in result {
    parcel.path.starts_with(index.reserved_prefix)
      or any entry in changes.added { entry.path == parcel.path }
  }

  claim every parcel in result {
    (any entry in changes.added { parcel == in_place(entry) })
      or (any entry in changes.held { parcel == waiting(number, entry) })
      or any file in lists { parcel == written(file) }
  }

  claim every entry in changes.added { result.has(in_place(entry)) or split.has(entry) }
  claim every entry in changes.held { result.has(waiting(number, entry)) or split.has(entry) }
  claim every entry in split {
    every parcel in result { not is_place_of(parcel.path, number, entry) }
  }

  claim every file in lists { result.has(written(file)) }
  claim every path: Text { result.count(parcel => parcel.path == path) <= 1 }
  claim every parcel in result {
    every other in result { other.path != incoming.waits_at(number, parcel.path) }
  }

  proof incoming.names_are_apart(number)
  left_out = Set.of(split)
  added = changes.added.filter(entry => not left_out.has(entry))
  held = changes.held.filter(entry => not left_out.has(entry))
  prove Delta { ..changes, added, held }.carries_each_once()
  prove every entry in added { changes.added.has(entry) and not split.has(entry) }
  prove every entry in held { changes.held.has(entry) and not split.has(entry) }
  prove every entry in split {
    every other in added { other.path != entry.path }
  }

  prove every entry in split {
    every other in held { other.path != entry.path }
  }

  parcels = added.map(entry => in_place(entry))
    + held.map(entry => waiting(number, entry))
    + lists.map(file => written(file))
  proof each_path_once(parcels)
  prove every parcel in parcels {
    (any entry in added { parcel.path == entry.path })
      or (any entry in held { parcel.path == incoming.waits_at(number, entry.path) })
      or any file in lists { parcel.path == file.path }
  }

  prove every path: Text {
    incoming.waits_at(number, path).starts_with(index.reserved_prefix)
  }

  parcels
}

proof fn each_path_once(parcels: [Parcel]) {
  require every at, parcel in parcels {
    every earlier in 0..at { parcels[earlier].path != parcel.path }
  }

  claim every path: Text { parcels.count(parcel => parcel.path == path) <= 1 }
}

// The code and its claims both call these four, so each has a claim of its own.
fn in_place(entry: Entry) -> Parcel {
  claim result.path == entry.path and result.content == entry.content

  Parcel { path: entry.path, content: entry.content }
}

fn waiting(number: u64, entry: Entry) -> Parcel {
  claim result.path == incoming.waits_at(number, entry.path) and result.content == entry.content

  Parcel { path: waiting_path(number, entry.path), content: entry.content }
}

fn written(file: ListFile) -> Parcel {
  claim result.path == file.path and result.content == Content.of(file.text)

  Parcel { path: file.path, content: Content.of(file.text) }
}

fn files_of(inside: Edition?) -> Tree {
  claim if inside is some(installed) {
    identical(result, installed.files)
  } else {
    result.is_empty()
  }

  inside?.files else Map()
}

// No index lists a path with the reserved prefix, so none is above or below one either.
proof fn incoming_is_apart(inside: Tree, target: Edition) {
  claim every path: Text {
    if path.starts_with(index.reserved_prefix) { delta.is_safe_to_add(path, inside, target) }
  }
}

fn paths_of_copies(with_script: Bool) -> Set<Text> {
  claim every path: Text {
    result.has(path) == (with_script and (path == "import.sh" or path == "import-order.txt"))
  }

  if with_script { Set.of([script.name, script.order_name]) } else { Set() }
}

proof fn copies_are_apart() {
  claim every path: Text {
    if path.starts_with(index.reserved_prefix) { not is_in_copies_way(path) }
  }
}

// All that goes on the discs, before it's divided among them.
data Cargo {
  changes: Delta,
  stamp_paths: List<Text>,
  lists: List<ListFile>,
  split: List<Entry>,
  parcels: List<Parcel>,
}

// It's inline so that the proof of `make` sees the claims of what it calls.
inline fn cargo_for(inside: Edition?, target: Edition, medium: Medium, with_script: Bool) -> Cargo {
  number = target.top.edition
  changes = delta.between(files_of(inside), target, paths_of_copies(with_script))
  stamp_paths = stamps.for_every_disc(inside?.top, target.top, changes)
  lists = lists_for(number, changes, medium.room_beside(stamp_paths))
  split = files_to_split(number, changes, stamp_paths, medium)
  parcels = parcels_for(number, changes, split, lists)
  Cargo { changes, stamp_paths, lists, split, parcels }
}

// The import order's size isn't known until the discs are filled.
fn least_copies(number: u64) -> Copies {
  Copies { script: script.text.size, order: 0, stamp: stamps.for_copies(number) }
}

// The files that `make` would carry. It fails if something's too large and can't be split.
pub fn files_to_fetch(
  inside: Edition?,
  target: Edition,
  medium: Medium,
  with_script: Bool,
) -> List<Entry> {
  cargo = cargo_for(inside, target, medium, with_script)
  copies = least_copies(target.top.edition)
  if with_script and not medium.holds_copies(copies, cargo.stamp_paths) {
    fail discs.NoRoomForCopies { copies, medium }
  }

  if cargo.parcels.first_where(parcel => not medium.holds(parcel, cargo.stamp_paths))
      is some(parcel) {
    fail discs.TooLarge { parcel, medium }
  }

  cargo.changes.held + cargo.changes.added
}

spec fn Plan.has_room_for_copies(self) -> Bool {
  @discs.first()?.copies is some(kept)
    and discs.has_copies(@discs, kept)
    and kept.stamp == stamps.for_copies(@target.top.edition)
    and kept.script == script.text.size
    and kept.order >= import_order.text(self).size
}

// The import order describes the discs, and its copy takes room on the first. So they're filled
// again, with more room kept for it each time, until it fits.
fn Plan.fill_discs(
  edit self,
  parcels: [Parcel],
  stamp_paths: [Text],
  medium: Medium,
  with_script: Bool,
) {
  claim identical(self, Plan { ..old self, discs: @discs })
  claim if succeeds {
    all_fit(@discs, medium.capacity) and loads_fit(@discs, medium) and files_fit(@discs, medium)
  }

  claim if succeeds { discs.none_is_blank(@discs) }
  claim if succeeds and not with_script { discs.has_copies(@discs, none) }
  claim if succeeds and with_script { @has_room_for_copies() }
  claim if succeeds {
    every parcel: Parcel { is_carried(@discs, parcel) == parcels.has(parcel) }
  }

  claim if succeeds {
    every path: Text {
      count_at(@discs, path) == parcels.count(parcel => parcel.path == path)
    }
  }

  claim if succeeds {
    every entry: Entry, offset: Int {
      pieces_with_byte(@discs, entry, offset)
        == @split.count(other => other == entry and 0 <= offset < entry.content.size)
    }
  }

  var copies = least_copies(@target.top.edition)
  loop {
    var packed = discs.pack(parcels, stamp_paths, medium, if with_script { copies } else { none })
    discs.add_pieces(edit packed, @split, stamp_paths, medium)
    @discs = packed
    if not with_script { return }

    order_size = import_order.text(self).size
    if order_size <= copies.order { return }
    copies.order = order_size
  }
}

pub fn make(inside: Edition?, target: Edition, medium: Medium, with_script: Bool = false) -> Plan {
  // **Never back.**
  proved require if inside is some(installed) { target.top.edition > installed.top.edition }
  claim if succeeds {
    identical(result.target, target) and result.base == inside?.top
  }

  // **No disc exceeds its capacity,** in bytes or in sectors, or has a file that's too large.
  claim if succeeds { all_fit(result.discs, medium.capacity) }
  claim if succeeds { loads_fit(result.discs, medium) }
  claim if succeeds { files_fit(result.discs, medium) }

  // **No disc is blank,** with only its stamps.
  claim if succeeds { discs.none_is_blank(result.discs) }

  // **The copies** are on the first disc if they're asked for, and on no other. The room that they
  // count for above is enough for the script and for this plan's own import order.
  claim if succeeds and not with_script { discs.has_copies(result.discs, none) }
  claim if succeeds and with_script { result.has_room_for_copies() }

  // No disc then has anything else at or below their paths, for the disc step to leave behind.
  claim if succeeds and with_script {
    every parcel: Parcel {
      if is_carried(result.discs, parcel) { not is_in_copies_way(parcel.path) }
    }
  }

  // **Safe to stop.** No disc installs an index, or has a file at an installed file, below one, or
  // at an installed folder.
  claim if succeeds {
    every parcel: Parcel {
      if is_carried(result.discs, parcel) {
        delta.is_safe_to_add(parcel.path, files_of(inside), target)
      }
    }
  }

  // **Complete.** Each file of the new edition is inside already, is on a disc or is split.
  claim if succeeds {
    every entry: Entry {
      if target.files.get(entry.path) == entry.content {
        (inside is some(installed) and installed.files.get(entry.path) == entry.content)
          or is_carried(result.discs, in_place(entry))
          or is_carried(result.discs, waiting(target.top.edition, entry))
          or result.split.has(entry)
      }
    }
  }

  // **Each byte once.** One piece has each byte of a split file, and no piece has anything else.
  claim if succeeds {
    every entry: Entry, offset: Int {
      pieces_with_byte(result.discs, entry, offset)
        == Int(result.split.has(entry) and 0 <= offset < entry.content.size)
    }
  }

  // **What's split** isn't inside yet, isn't carried whole too, and isn't empty or the top index.
  claim if succeeds {
    every entry in result.split {
      delta.is_needed(entry, files_of(inside), target)
        and entry.content.size > 0
        and entry.path != "index"
    }
  }

  claim if succeeds {
    every entry in result.split {
      every parcel: Parcel {
        if is_carried(result.discs, parcel) {
          not is_place_of(parcel.path, target.top.edition, entry)
        }
      }
    }
  }

  claim if succeeds and medium.sector is none {
    every entry in result.split {
      entry.content.size > medium.capacity
        or (medium.max_file is some(most) and entry.content.size > most)
    }
  }

  // **Nothing more.** Apart from the lists, the discs have only files that aren't inside yet.
  claim if succeeds {
    every parcel: Parcel {
      if is_carried(result.discs, parcel) {
        (any file in result.lists { parcel == written(file) }) or any entry: Entry {
          delta.is_needed(entry, files_of(inside), target)
            and (parcel == in_place(entry) or parcel == waiting(target.top.edition, entry))
        }
      }
    }
  }

  // **Nothing twice.** No path is used twice, and no file is both put in place and left waiting.
  claim if succeeds {
    every path: Text { count_at(result.discs, path) <= 1 }
  }

  claim if succeeds {
    every parcel: Parcel, other: Parcel {
      if is_carried(result.discs, parcel) and is_carried(result.discs, other) {
        other.path != incoming.waits_at(target.top.edition, parcel.path)
      }
    }
  }

  // **Obsolete** means inside, not in the new edition, and not already deleted to make way.
  claim if succeeds {
    every path: RepoPath {
      result.changes.obsolete.has(path) == delta.is_obsolete(path, files_of(inside), target.files)
    }
  }

  // **The lists on the discs** name exactly what's obsolete and what's in the way.
  claim if succeeds {
    every file in result.lists { is_carried(result.discs, written(file)) }
  }

  claim if succeeds {
    every path: Text {
      is_in_list(path, :obsolete, target.top.edition, result.lists)
        == delta.is_obsolete(path, files_of(inside), target.files)
    }
  }

  claim if succeeds {
    every path: Text {
      is_in_list(path, :in_the_way, target.top.edition, result.lists)
        == delta.is_in_the_way(path, files_of(inside), target.files)
    }
  }

  // **No loss.** If a listed path is or holds a file of the new edition, it isn't deleted at the
  // end of the switch, and a copy of the file, or its pieces, are waiting to take its place.
  claim if succeeds {
    every entry: Entry, deleted: Text, list: Deletion {
      if target.files.get(entry.path) == entry.content
          and is_in_list(deleted, list, target.top.edition, result.lists)
          and (entry.path == deleted or is_below(entry.path, deleted)) {
        list is :in_the_way
          and (is_carried(result.discs, waiting(target.top.edition, entry))
            or result.split.has(entry))
      }
    }
  }

  Cargo { changes, stamp_paths, lists, split, parcels } =
    take cargo_for(inside, target, medium, with_script)
  proof incoming_is_apart(files_of(inside), target)
  proof copies_are_apart()
  prove if with_script {
    every entry in changes.added { not is_in_copies_way(entry.path) }
  }

  prove every entry: Entry, offset: Int {
    split.count(other => other == entry and 0 <= offset < entry.content.size)
      == Int(split.has(entry) and 0 <= offset < entry.content.size)
  }

  var snapshot = Plan { base: inside?.top, target, changes, split, lists, discs: [] }
  snapshot.fill_discs(parcels, stamp_paths, medium, with_script)
  prove every parcel in parcels { is_carried(snapshot.discs, parcel) }
  prove every disc in snapshot.discs {
    every parcel in disc.parcels { parcels.has(parcel) }
  }

  snapshot
}
