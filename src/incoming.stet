// The folder where files wait for the switch, along with the lists of what it deletes.
import ./index

// No index can list such a path.
pub type IncomingPath = Text where it.starts_with(index.reserved_prefix)

// A file that's written here and not fetched: a part of a list of paths.
pub data ListFile { path: IncomingPath, text: Text }

// The switch's two lists of what to delete.
pub table Deletion | stem: Str {
  in_the_way       | "in-the-way"
  obsolete         | "obsolete"
}

spec fn in_folder(number: u64, name: [u8]) -> [u8] {
  ".incoming-" + signed_decimal(number) + "/" + name
}

// Where import.sh looks for the file that the switch puts at `path`.
pub spec fn waits_at(number: u64, path: [u8]) -> [u8] {
  opaque
  in_folder(number, if path == "index" { path } else { "held/" + path })
}

spec fn part_path(number: u64, list: Deletion, ordinal: Int) -> [u8] {
  opaque
  in_folder(number, list.stem + "-" + signed_decimal(ordinal) + ".txt")
}

// The file has a name that import.sh takes for a part of that list.
pub spec fn ListFile.is_part_of(self, number: u64, list: Deletion) -> Bool {
  any ordinal: Int { @path == part_path(number, list, ordinal) }
}

pub spec fn names_differ(files: [ListFile]) -> Bool {
  every at, file in files {
    every earlier in 0..at { files[earlier].path != file.path }
  }
}

// The paths that import.sh reads from a list.
pub spec fn lines_of(text: [u8]) -> List<List<u8>> {
  opaque
  pieces = text.parts('\n')
  if pieces[pieces.size - 1].size == 0 { pieces[..pieces.size - 1] } else { pieces }
}

// It's named after the edition, so that what an abandoned import left can't join a later one.
pub fn incoming_path(number: u64, name: Str) -> IncomingPath {
  claim result == in_folder(number, name)

  "{index.reserved_prefix}{number}/{name}"
}

// The top index is kept apart from the rest, so that it can be installed last.
pub fn waiting_path(number: u64, path: Str) -> IncomingPath {
  claim result == waits_at(number, path)

  incoming_path(number, if path == index.top_path { path } else { "held/{path}" })
}

const piece_prefix = "piece."

// A piece's name has all that import.sh needs to know of it, so describing it takes no room. A path
// may be too long for that, so the file is given by its position in the indexes.
pub fn piece_path(
  number: u64,
  position: Int,
  start: Size,
  disc: Str,
  checksum: Str,
) -> IncomingPath {
  incoming_path(number, "{piece_prefix}{position}.{start}.{disc}.{checksum}")
}

// `path` starts at the top of a disc.
pub fn is_piece(path: Str) -> Bool {
  (folder, some(name)) = path.cut('/') else return false
  folder.starts_with(index.reserved_prefix) and name.starts_with(piece_prefix)
}

pub fn list_text(paths: [Text]) -> Text { paths.map(path => "{path}\n").join("") }

// A list has to be carried in like anything else, so it's split into parts that each fit a disc.
pub fn split_list(number: u64, list: Deletion, paths: [Text], capacity: Size) -> List<ListFile> {
  proved require every path in paths { not path.has('\n') }
  claim every at, file in result { file.path == part_path(number, list, at + 1) }
  claim names_differ(result)

  claim every file in result { file.is_part_of(number, list) and file.text.ends_with("\n") }
  claim every path: Text {
    paths.has(path) == any file in result { lines_of(file.text).has(path) }
  }

  parts = split_lines(paths, capacity)
  List.filled_by(parts.size, at => {
    ListFile { path: incoming_path(number, "{list.stem}-{at + 1}.txt"), text: parts[at] }
  })
}

fn split_lines(paths: [Text], capacity: Size) -> List<Text> {
  proved require every path in paths { not path.has('\n') }
  claim every part in result { part.ends_with("\n") }
  claim every path: Text {
    paths.has(path) == any part in result { lines_of(part).has(path) }
  }

  var parts = List<Text>()
  for at, path in paths {
    // The lines so far are the paths so far, wherever the parts were split.
    invariant every other: Text {
      paths[..at].has(other) == any part in parts { lines_of(part).has(other) }
    }

    line = "{path}\n"
    has_room = parts.last() is some(part) and part.size + line.size <= capacity
    proof one_more_line(if has_room { parts[parts.size - 1] } else { "" }, path)
    if has_room { parts[parts.size - 1].add(line) } else { parts.push(line) }
  }

  parts
}

proof fn one_more_line(text: [u8], path: [u8]) {
  require text.size == 0 or text.ends_with("\n"), not path.has('\n')
  claim lines_of(text + path + "\n") == lines_of(text) + [path]
  claim lines_of("").size == 0

  if text.size > 0 {
    start = text[..text.size - 1]
    prove text == start + ['\n']
  }
}

// Nothing in the folder can be taken for anything else.
pub proof fn names_are_apart(number: u64) {
  claim every file: ListFile {
    not (file.is_part_of(number, :obsolete) and file.is_part_of(number, :in_the_way))
  }

  claim every file: ListFile, list: Deletion, path: Text {
    if file.is_part_of(number, list) { file.path != waits_at(number, path) }
  }

  claim every a: Text, b: Text {
    if waits_at(number, a) == waits_at(number, b) { a == b }
  }

  at = in_folder(number, "").size

  // The first letters after the folder tell the kinds of name apart.
  prove every ordinal: Int { part_path(number, :obsolete, ordinal).get(at) == 'o' }

  // "in-the-way" and "index" only differ from the third.
  prove every ordinal: Int { part_path(number, :in_the_way, ordinal).get(at + 2) == '-' }
}
