// What the lists that the server pages share, to apply the filters that are ticked in a table.
import calls
import extra/data_table { Query }

// Reading a filter or a sort takes time by the square of its size. This is enough to tick 500
// neighborhoods.
const max_choice_bytes = 50_000

pub fn check_size(query: Query) {
  if max(query.filter.size, query.sort.size) > max_choice_bytes {
    fail calls.invalid("That's too much to filter or sort by.")
  }
}

// Keeps the rows that have one of the ticked values, or all of them if none is ticked.
pub fn keep_checked<T: Owned>(edit found: List<T>, checked: [Text], value_of: fn(T) -> Text) {
  wanted = Set.of(checked)
  if not checked.is_empty() { found.retain(row => wanted.has(value_of(row))) }
}
