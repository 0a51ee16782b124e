// The checksums that import.sh needs and no index gives. Each is in the name of an empty file, so
// every disc can carry them without adding to its bytes.
import ./delta { Delta }
import ./incoming { IncomingPath, incoming_path, list_text }
import ./index { Content, Top }

// `base` is of the top index that has to be installed, or of nothing for a first snapshot. `switch`
// is of the new top index and the lists of what to delete, where a line that was cut short could
// name a file that's needed.
pub fn paths(base: Top?, top: Top, changes: Delta) -> List<Text> {
  in_the_way = list_text(changes.in_the_way.keys().sorted())
  obsolete = list_text(changes.obsolete)
  [
    stamp(top.edition, "base", base?.text else ""),
    stamp(top.edition, "switch", "{top.text}\n{in_the_way}\n{obsolete}"),
  ]
}

fn stamp(number: u64, name: Str, text: Str) -> IncomingPath {
  incoming_path(number, "{name}.{Content.of(text).checksum()}")
}
