// The checksums that import.sh needs and no index gives. Each is in the name of an empty file, so
// every disc can carry them without using any of its capacity.
import ./incoming { IncomingPath, incoming_path, list_text }
import ./index { Content }
import ./plan { Plan }

// `base` is of the top index that has to be installed, or of nothing for a first snapshot. `switch`
// is of the new top index and the lists of what to delete, where a line that was cut short could
// name a file that's needed.
pub fn paths(snapshot: Plan) -> List<IncomingPath> {
  top = snapshot.target.top
  in_the_way = list_text(snapshot.changes.in_the_way.keys().sorted())
  obsolete = list_text(snapshot.changes.obsolete)
  [
    stamp(top.edition, "base", snapshot.base?.text else ""),
    stamp(top.edition, "switch", "{top.text}\n{in_the_way}\n{obsolete}"),
  ]
}

fn stamp(number: u64, name: Str, text: Str) -> IncomingPath {
  incoming_path(number, "{name}.{Content.of(text).checksum()}")
}
