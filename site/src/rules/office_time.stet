// The rules count time in office seconds. On the page, an office hour goes by in a real second.

pub const minute = 60
pub const hour = 60 * minute

// Every sheet is back where it began after one turn of the office clock.
pub const cycle = 12 * hour
