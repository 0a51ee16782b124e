// One coherent edition of a repository: a top index, and the very section indexes that it lists.
import ./index { BadLine, Content, Entry, RepoPath, Top }

// The files of a repository, by path.
pub type Tree = Map<RepoPath, Content>

pub type Section {
  pub readonly path: RepoPath,
  pub readonly text: Text,
  pub readonly entries: List<Entry>,
}
  claim index.spell_entries(@text.lines(), @entries)

// `files` has the indexes too.
pub type Edition {
  pub readonly top: Top,
  pub readonly sections: List<Section>,
  pub readonly files: Tree,
}
  // **No mixing.** The section indexes are exactly those that the top index lists.
  claim @sections.size == @top.sections.size
  claim every at, section in @sections { is_listed_as(section, @top.sections[at]) }
  // Nothing that an index lists is left out.
  claim @files.get(index.top_path) == Content.of(@top.text)
  claim has_all(@files, @top.sections)
  claim every section in @sections { has_all(@files, section.entries) }
  // Nothing else is let in.
  claim every path, _ in @files { is_listed(path, @top, @sections) }
  // No path is both a file and a folder.
  claim can_lay_out(@files)

spec fn is_listed(path: Str, top: Top, sections: [Section]) -> Bool {
  path == index.top_path
    or has_path(top.sections, path)
    or any section in sections { has_path(section.entries, path) }
}

spec fn has_path(entries: [Entry], path: Str) -> Bool {
  any entry in entries { entry.path == path }
}

spec fn is_listed_as(section: Section, listed: Entry) -> Bool {
  section.path == listed.path and Content.of(section.text) == listed.content
}

pub spec fn has_all(files: Tree, entries: [Entry]) -> Bool {
  every entry in entries { files.get(entry.path) == entry.content }
}

// At any depth, as "a/b/c" is below "a". "ab" isn't.
pub spec fn is_below(path: [u8], folder: [u8]) -> Bool {
  opaque
  folder.size < path.size and path[..folder.size] == folder and path[folder.size] == '/'
}

pub spec fn has_folder(files: Tree, folder: Str) -> Bool {
  any path, _ in files { is_below(path, folder) }
}

// A file at `path` would be where the tree has a folder, or below one of its files.
pub spec fn clashes(path: Str, files: Tree) -> Bool {
  any other, _ in files { is_below(other, path) or is_below(path, other) }
}

pub spec fn can_lay_out(files: Tree) -> Bool {
  every path, _ in files { not has_folder(files, path) }
}

pub type Incoherent =
  | wrong_section(path: Text)
  | not_text(path: Text)
  | bad_index(path: Text, BadLine)
  | listed_differently(path: Text)
  | file_and_folder(path: Text)

pub Incoherent is Shown {
  fn text(self) -> Text {
    match self {
      :wrong_section(path) => "{path} isn't the one that the top index lists"
      :not_text(path) => "{path} isn't UTF-8"
      :bad_index(path, line) => "{path}: {line}"
      :listed_differently(path) => "{path} is listed with two different contents"
      :file_and_folder(path) => "{path} is listed as both a file and a folder"
    }
  }
}

// Returns "a" and "a/b" for "a/b/c".
pub fn folders_above(path: Str) -> List<Text> {
  claim every folder: Text { result.has(folder) == is_below(path, folder) }

  var folders = List<Text>()
  for at, byte in path.bytes {
    if byte == '/' { folders.push(path[..at]) }
  }

  folders
}

// Returns the paths that are files in one tree and folders in the other.
pub fn files_that_are_folders(files: Tree, other: Tree) -> Set<Text> {
  claim every path: Text {
    result.has(path) == (files.has(path) and has_folder(other, path))
  }

  var paths = Set<Text>()
  for path, _ in other {
    paths.extend(folders_above(path).filter(folder => files.has(folder)))
  }

  paths
}

fn read_section(listed: Entry, text: Str) -> Section {
  if Content.of(text) != listed.content { fail Incoherent.wrong_section(listed.path) }
  entries = index.parse_section(text) catch line { fail Incoherent.bad_index(listed.path, line) }
  Section { path: listed.path, text, entries }
}

// Several sections may share a file, as long as they agree about it.
fn add_files(edit files: Tree, entries: [Entry]) {
  claim if succeeds { has_all(files, entries) }
  claim every path, content in old files { files.get(path) == content }
  claim every path, _ in files { (old files).has(path) or has_path(entries, path) }

  for entry in entries {
    if files.get_or_insert(entry.path, entry.content) != entry.content {
      fail Incoherent.listed_differently(entry.path)
    }
  }
}

// `texts` has the section indexes, in the order that `top` lists them.
pub fn Edition.assemble(top: Top, texts: [Text]) -> Edition {
  require texts.size == top.sections.size
  claim if succeeds { result.top == top }

  var sections = List<Section>(), files: Tree = Map()
  files[index.top_path] = Content.of(top.text)
  add_files(edit files, top.sections)
  for at, listed in top.sections {
    section = read_section(listed, texts[at])
    add_files(edit files, section.entries)
    sections.push(section)
  }

  clashing = files_that_are_folders(files, files).keys()
  if clashing.first() is some(path) { fail Incoherent.file_and_folder(path) }

  Edition { top, sections, files }
}

pub spec fn Edition.has_index_at(self, path: Str) -> Bool {
  path == index.top_path or any section in @sections { section.path == path }
}

pub fn Edition.index_paths(self) -> Set<RepoPath> {
  claim every path: RepoPath { result.has(path) == @has_index_at(path) }

  var paths = Set.of(@sections.map(section => section.path))
  paths.add(index.top_path)
  paths
}

// Where each path is first listed, counting from 1 through the top index's entries and then each
// section's.
pub fn Edition.positions(self) -> Map<RepoPath, Int> {
  var positions = Map<RepoPath, Int>()
  for at, entry in @top.sections + @sections.flat_map(section => copy section.entries) {
    _ = positions.get_or_insert(entry.path, at + 1)
  }

  positions
}
