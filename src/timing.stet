// The waits that the tree's watch and the roster's have in common.

pub const retry_delay = 1s

// After a scan, changes are read until there's a pause this long, or for `longest_catch_up`.
pub const quiet_time = 50ms
pub const longest_catch_up = 250ms
