// The import script, and the names that it and the import order have in a snapshot.
import ./incoming { IncomingPath, incoming_path }

pub const text: [u8] = embed "import.sh"
pub const name: Str = "import.sh"
pub const order_name: Str = "import-order.txt"

// On a disc that has an empty file here, import.sh takes those two for the operator's copies.
pub fn stamp(number: u64) -> IncomingPath { incoming_path(number, "with-script") }
