// Writes a snapshot. It's put together in a work folder, and gets its name in one step when all of
// it is on the disk, so nobody can burn half of one.
import io
import ./downloads { Downloads }
import ./folders { make_parent_in, path_in }
import ./import_order
import ./incoming { is_piece, list_text, piece_path }
import ./index { Content }
import ./plan { Plan }
import ./saved_indexes
import ./script

pub fn snapshot_name(number: u64) -> Text { "edition-{number}" }

pub fn has_snapshot(out: Path, number: u64) -> Bool { io.exists("{out}/{snapshot_name(number)}") }

pub fn downloads_in(out: Path) -> Downloads { Downloads { folder: "{out}/.work/downloads" } }

fn draft_in(out: Path) -> Path { "{out}/.work/draft" }

// Takes back the downloads that an earlier run had moved into a draft that it didn't finish. Its
// pieces were only copies.
pub fn reclaim_downloads(out: Path) {
  draft = draft_in(out)
  if not io.exists(draft) { return }

  for entry in io.walk(draft, _ => true) {
    if entry.stat.kind is not :file { continue }

    file = draft.inside(entry.name) else panic("it was listed in the draft")
    if entry.name.cut('/') is (_, some(on_disc)) and is_piece(on_disc) {
      io.remove(file, durable: false)
    } else {
      downloads_in(out).move_in(file)
    }
  }
}

// The operator may have had a folder of that name already.
pub fn remove_work(out: Path) {
  io.remove_tree(downloads_in(out).folder)
  _ = io.remove_folder_if_empty("{out}/.work")
}

// The downloads are left whole, so a run that's stopped here needn't fetch them again.
fn write_pieces(draft: Path, snapshot: Plan, fetched: Downloads) {
  if snapshot.split.is_empty() { return }

  number = snapshot.target.top.edition
  positions = snapshot.target.positions()
  for at, disc in snapshot.discs {
    name = import_order.disc_name(at, snapshot.discs.size)
    for piece in disc.pieces {
      // Its checksum is only known once it has been copied.
      position = positions[piece.file.path]
      unchecked = "{name}/{piece_path(number, position, piece.start, name, "new")}"
      make_parent_in(draft, unchecked)
      part =
        fetched.copy_part(piece.file.content, piece.start, piece.size, path_in(draft, unchecked))
      path = "{name}/{piece_path(number, position, piece.start, name, part.checksum())}"
      io.rename_new(path_in(draft, unchecked), path_in(draft, path), durable: false)
    }
  }
}

// A download is moved and not copied, unless another parcel has the same contents.
fn write_parcels(draft: Path, snapshot: Plan, fetched: Downloads) {
  lists = Map.of(snapshot.lists, file => (file.path, file.text))
  var placed = Map<Content, Text>()
  for at, disc in snapshot.discs {
    for parcel in disc.parcels {
      path = "{import_order.disc_name(at, snapshot.discs.size)}/{parcel.path}"
      make_parent_in(draft, path)
      if lists.get(parcel.path) is some(text) {
        io.save(path_in(draft, path), text, durable: false)
      } else if placed.get(parcel.content) is some(twin) {
        io.copy_file(path_in(draft, twin), path_in(draft, path), durable: false)
      } else {
        io.rename_new(fetched.path_of(parcel.content), path_in(draft, path), durable: false)
        placed[parcel.content] = path
      }
    }
  }
}

fn write_stamps(draft: Path, snapshot: Plan) {
  for at, disc in snapshot.discs {
    for stamp in disc.stamps {
      path = "{import_order.disc_name(at, snapshot.discs.size)}/{stamp}"
      make_parent_in(draft, path)
      io.save(path_in(draft, path), "", durable: false)
    }
  }
}

fn save_script_and_order(folder: Path, order: Str) {
  io.save("{folder}/{script.order_name}", order)
  io.save("{folder}/{script.name}", script.text)
}

// Every file that the snapshot carries has to be in `downloads_in(out)`.
pub fn write(out: Path, snapshot: Plan) {
  draft = draft_in(out)
  io.remove_tree(draft)
  io.make_folders(draft)

  // The pieces go first, since a whole file with the same contents would take their download away.
  write_pieces(draft, snapshot, downloads_in(out))
  write_parcels(draft, snapshot, downloads_in(out))
  write_stamps(draft, snapshot)
  saved_indexes.save("{draft}/indexes", snapshot.target)
  order = import_order.text(snapshot)
  save_script_and_order(draft, order)
  if snapshot.has_script() {
    save_script_and_order(path_in(draft, import_order.disc_name(0, snapshot.discs.size)), order)
  }

  io.save("{draft}/obsolete.txt", list_text(snapshot.changes.obsolete))

  io.sync_tree(draft)
  io.rename_new(draft, "{out}/{snapshot_name(snapshot.target.top.edition)}")
}
