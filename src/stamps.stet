// What import.sh needs to know of a disc, and no index gives. Each stamp is an empty file that says
// it by its name, so a disc can carry them without adding to its bytes.
import ./delta { Delta }
import ./incoming { IncomingPath, incoming_path, list_text }
import ./index { Content, Top }

// These are checksums. `base` is of the top index that has to be installed, or of nothing for a
// first snapshot. `switch` is of the new top index and the lists of what to delete, where a line
// that was cut short could name a file that's needed.
pub fn for_every_disc(base: Top?, top: Top, changes: Delta) -> List<Text> {
  in_the_way = list_text(changes.in_the_way.keys().sorted())
  obsolete = list_text(changes.obsolete)
  [
    checksum_stamp(top.edition, "base", base?.text else ""),
    checksum_stamp(top.edition, "switch", "{top.text}\n{in_the_way}\n{obsolete}"),
  ]
}

// On the disc that has this one, import.sh and import-order.txt are the operator's copies, and
// aren't imported.
pub fn for_copies(number: u64) -> IncomingPath { incoming_path(number, "with-script") }

fn checksum_stamp(number: u64, name: Str, text: Str) -> IncomingPath {
  incoming_path(number, "{name}.{Content.of(text).checksum()}")
}
