// Turns a repository's paths into paths on the local disk.
import io
import system

// `path` has to be a plain one, as those in indexes and on discs are.
pub fn path_in(folder: Path, path: Str) -> Path {
  folder.inside(system.decode_file_name(path)) else panic("a plain path stays in its folder")
}

pub fn make_parent_in(folder: Path, path: Str) {
  if path.cut_last('/') is (parent, some(_)) {
    io.make_folders(path_in(folder, parent), durable: false)
  } else {
    io.make_folders(folder, durable: false)
  }
}
