// An edition's indexes in a folder, laid out as in the repository. This is how one run tells the
// next what's inside.
import io
import system
import ./edition { Edition, Incoherent }
import ./index
import ./folders

pub fn load(folder: Path) -> Edition {
  top_text = io.read_text(folders.path_in(folder, index.top_path))
  top = index.parse_top(top_text) catch line { fail Incoherent.bad_index(index.top_path, line) }
  Edition.assemble(
    top,
    top.sections.map(section => io.read_text(folders.path_in(folder, section.path))),
  )
}

fn save_index(folder: Path, path: Str, text: Str) {
  folders.make_parent_in(folder, path)
  io.save(folders.path_in(folder, path), text, durable: false)
}

// The caller syncs the folder.
pub fn save(folder: Path, saved: Edition) {
  save_index(folder, index.top_path, saved.top.text)
  for section in saved.sections { save_index(folder, section.path, section.text) }
}
