// The folder where files wait for the switch, along with the lists of what it deletes.
import ./index

// No index can list such a path.
pub type IncomingPath = Text where it.starts_with(index.reserved_prefix)

// A file that's written here and not fetched: a part of a list of paths.
pub data ListFile { path: IncomingPath, text: Text }

// It's named after the edition, so that what an abandoned import left can't join a later one.
pub fn incoming_path(number: u64, name: Str) -> IncomingPath {
  "{index.reserved_prefix}{number}/{name}"
}

// The top index is kept apart from the rest, so that it can be installed last.
pub fn waiting_path(number: u64, path: Str) -> IncomingPath {
  incoming_path(number, if path == index.top_path { path } else { "held/{path}" })
}

pub fn list_text(paths: [Text]) -> Text { paths.map(path => "{path}\n").join("") }

// A list has to be carried in like anything else, so it's split into parts that each fit a disc.
pub fn split_list(number: u64, name: Str, paths: [Text], capacity: Size) -> List<ListFile> {
  var parts = List<Text>()
  for path in paths {
    line = "{path}\n"
    has_room = parts.last() is some(part) and part.size + line.size <= capacity
    if has_room { parts[parts.size - 1].add(line) } else { parts.push(line) }
  }

  List.filled_by(parts.size, at => {
    ListFile { path: incoming_path(number, "{name}-{at + 1}.txt"), text: parts[at] }
  })
}
