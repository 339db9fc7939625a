// How much one member may store. The data is all in memory, and once that's full nobody can bid.
import ./work { Name }

pub const max_bytes = 100_000_000

// Roughly the memory that a row takes. An item is an entry in any of its lists, with its task keys.
pub fn row_bytes(items: Int, names: [Name]) -> Size {
  512 + 128 * items + names.sum(name => name.size)
}
