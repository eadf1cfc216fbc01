// The rules count time in office seconds. At the normal pace, an office hour is a real second.

pub const minute = 60
pub const hour = 60 * minute

// Sheets turn round, and the clerk and the pencil plan their presses, only on whole quarter hours.
pub const quarter = hour / 4

// Every sheet is back where it began after one turn of the office clock.
pub const cycle = 12 * hour
