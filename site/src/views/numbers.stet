// Reads the numbers that she types.

pub fn read_whole(typed: Str) -> Int? { typed.trim().to_int() }
