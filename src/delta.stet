// Subtracts what's inside from a new edition.
import ./edition {
  Edition, Tree, can_lay_out, clashes, files_that_are_folders, folders_above, has_folder, is_below,
}
import ./index { Entry, RepoPath }

pub data Delta {
  added: List<Entry>,        // can be installed as soon as they arrive
  held: List<Entry>,         // have to wait for the switch, which follows the last disc
  obsolete: List<RepoPath>,  // deleted at the end of the switch
  in_the_way: Set<Text>,     // a file inside and a folder in the new edition, or the reverse
}

pub spec fn Delta.carries(self, entry: Entry) -> Bool { @added.has(entry) or @held.has(entry) }

pub spec fn is_needed(entry: Entry, inside: Tree, target: Edition) -> Bool {
  target.files.get(entry.path) == entry.content and inside.get(entry.path) != entry.content
}

// A file can be copied to `path` without disturbing an installed one, or installing an index.
pub spec fn is_safe_to_add(path: Str, inside: Tree, target: Edition) -> Bool {
  not inside.has(path) and not clashes(path, inside) and not target.has_index_at(path)
}

pub spec fn is_in_the_way(path: Str, inside: Tree, target: Tree) -> Bool {
  (inside.has(path) and has_folder(target, path)) or (target.has(path) and has_folder(inside, path))
}

// One that clashes with the new edition is deleted earlier, with what's in the way.
pub spec fn is_obsolete(path: Str, inside: Tree, target: Tree) -> Bool {
  inside.has(path) and not target.has(path) and not clashes(path, target)
}

// Deleting what's in the way, with all that it holds, deletes any file at `path`.
pub spec fn is_cleared(path: Str, in_the_way: Set<Text>) -> Bool {
  any other in in_the_way { path == other or is_below(path, other) }
}

pub spec fn Delta.carries_each_once(self) -> Bool {
  paths_differ(@added) and paths_differ(@held) and every entry in @added {
    every other in @held { other.path != entry.path }
  }
}

spec fn paths_differ(entries: [Entry]) -> Bool {
  every at, entry in entries {
    every earlier in 0..at { entries[earlier].path != entry.path }
  }
}

fn needed_files(inside: Tree, target: Edition) -> List<Entry> {
  claim every entry: Entry { result.has(entry) == is_needed(entry, inside, target) }
  claim paths_differ(result)

  var needed = List<Entry>()
  for path, content in target.files {
    invariant every entry: Entry {
      needed.has(entry) == (is_needed(entry, inside, target) and not _rest.has(entry.path))
    }

    if inside.get(path) != content { needed.push(Entry { path, content }) }
  }

  needed
}

// The switch begins by deleting what's in the way. A new file there has to wait until then, and an
// old one mustn't be deleted again as obsolete, since its path then belongs to the new edition.
pub fn is_blocked(path: Str, in_the_way: Set<Text>) -> Bool {
  claim if in_the_way.is_empty() { not result }
  claim result == is_cleared(path, in_the_way)

  in_the_way.has(path) or folders_above(path).any(folder => in_the_way.has(folder))
}

proof fn clears_just_the_clashes(inside: Tree, target: Tree, in_the_way: Set<Text>) {
  require can_lay_out(inside), can_lay_out(target)
  require every path: Text { in_the_way.has(path) == is_in_the_way(path, inside, target) }
  claim every path, _ in inside { is_cleared(path, in_the_way) == clashes(path, target) }
  claim every path, _ in target { is_cleared(path, in_the_way) == clashes(path, inside) }
  claim every path, _ in inside { not clashes(path, inside) }
}

// A disc may have something else at the paths in `taken`, so a new file at or below one has to
// wait.
pub fn between(inside: Tree, target: Edition, taken: Set<Text> = Set()) -> Delta {
  proved require can_lay_out(inside)

  // Exactly the new edition's files that aren't inside are carried, each once.
  claim every entry: Entry { result.carries(entry) == is_needed(entry, inside, target) }
  claim result.carries_each_once()

  // Nothing is replaced before the switch, and no index is installed before it.
  claim every entry in result.added { is_safe_to_add(entry.path, inside, target) }
  claim every entry in result.added { not is_cleared(entry.path, taken) }

  claim every path: Text {
    result.in_the_way.has(path) == is_in_the_way(path, inside, target.files)
  }

  claim every path: RepoPath {
    result.obsolete.has(path) == is_obsolete(path, inside, target.files)
  }

  // Any file of the new edition that's where the switch clears the way is put there afterward.
  claim every path, content in target.files {
    if is_cleared(path, result.in_the_way) { result.held.has(Entry { path, content }) }
  }

  // Any file that the new edition has dropped is deleted at one end of the switch or the other.
  claim every path, _ in inside {
    target.files.has(path) or result.obsolete.has(path) or is_cleared(path, result.in_the_way)
  }

  in_the_way =
    files_that_are_folders(inside, target.files).union(files_that_are_folders(target.files, inside))
  proof clears_just_the_clashes(inside, target.files, in_the_way)
  index_paths = target.index_paths()

  var added = List<Entry>(), held = List<Entry>()
  needed = needed_files(inside, target)
  for at, entry in needed {
    invariant every other: Entry {
      (added.has(other) or held.has(other)) == needed[..at].has(other)
    }

    invariant paths_differ(added) and paths_differ(held)
    invariant every other in added { not held.has(other) }
    invariant every other in added { not is_cleared(other.path, in_the_way) }

    path = entry.path
    must_wait = inside.has(path)
      or index_paths.has(path)
      or is_blocked(path, in_the_way)
      or is_blocked(path, taken)
    if must_wait { held.push(entry) } else { added.push(entry) }
  }

  obsolete = inside.keys()
    .filter(path => not target.files.has(path) and not is_blocked(path, in_the_way))
    .sorted()
  Delta { added, held, obsolete, in_the_way }
}
