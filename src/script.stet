// The import script, and the names that it and the import order have in a snapshot.

pub const text: [u8] = embed "import.sh"
pub const name: Str = "import.sh"
pub const order_name: Str = "import-order.txt"
