// A larger batch might not fit in one request. The button comes back for the rest.
pub const max_batch = 1_000
