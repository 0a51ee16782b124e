// Subtracts what's inside from a new edition.
import ./edition { Edition, Tree, folders_above }
import ./index { Entry, RepoPath }

pub data Delta {
  added: List<Entry>,        // can be installed as soon as they arrive
  held: List<Entry>,         // have to wait for the switch, which follows the last disc
  obsolete: List<RepoPath>,  // deleted at the end of the switch
  in_the_way: Set<Text>,     // a file inside and a folder in the new edition, or the reverse
}

pub spec fn Delta.carries(self, entry: Entry) -> Bool { @added.has(entry) or @held.has(entry) }

pub spec fn is_needed(entry: Entry, inside: Tree, target: Edition) -> Bool {
  target.files.get(entry.path) == entry.content and inside.get(entry.path) != entry.content
}

fn needed_files(inside: Tree, target: Edition) -> List<Entry> {
  claim every entry: Entry { result.has(entry) == is_needed(entry, inside, target) }

  var needed = List<Entry>()
  for path, content in target.files {
    invariant every entry: Entry {
      needed.has(entry) == (is_needed(entry, inside, target) and not _rest.has(entry.path))
    }

    if inside.get(path) != content { needed.push(Entry { path, content }) }
  }

  needed
}

// Returns the paths that are files in one tree and folders in the other.
fn files_that_are_folders(files: Tree, other: Tree) -> Set<Text> {
  var paths = Set<Text>()
  for path, _ in other {
    paths.extend(folders_above(path).filter(folder => files.has(folder)))
  }

  paths
}

// The switch begins by deleting what's in the way. A new file there has to wait until then, and an
// old one mustn't be deleted again as obsolete, since its path then belongs to the new edition.
pub fn is_blocked(path: Str, in_the_way: Set<Text>) -> Bool {
  claim if in_the_way.is_empty() { not result }

  in_the_way.has(path) or folders_above(path).any(folder => in_the_way.has(folder))
}

pub fn between(inside: Tree, target: Edition) -> Delta {
  // Exactly the new edition's files that aren't inside are carried.
  claim every entry: Entry { result.carries(entry) == is_needed(entry, inside, target) }

  // Nothing is replaced before the switch, and no index is installed before it.
  claim every entry in result.added {
    not inside.has(entry.path) and not target.has_index_at(entry.path)
  }

  claim every path: RepoPath {
    result.obsolete.has(path)
      == (inside.has(path)
        and not target.files.has(path)
        and not is_blocked(path, result.in_the_way))
  }

  in_the_way =
    files_that_are_folders(inside, target.files).union(files_that_are_folders(target.files, inside))
  index_paths = target.index_paths()

  var added = List<Entry>(), held = List<Entry>()
  needed = needed_files(inside, target)
  for at, entry in needed {
    invariant every other: Entry {
      (added.has(other) or held.has(other)) == needed[..at].has(other)
    }

    path = entry.path
    must_wait = inside.has(path) or index_paths.has(path) or is_blocked(path, in_the_way)
    if must_wait { held.push(entry) } else { added.push(entry) }
  }

  obsolete = inside.keys()
    .filter(path => not target.files.has(path) and not is_blocked(path, in_the_way))
    .sorted()
  Delta { added, held, obsolete, in_the_way }
}
