// Reads the numbers that she types.

// It may have commas that mark the thousands, as the page prints them, and no others.
pub fn read_whole(typed: Str) -> Int? {
  text = typed.trim()
  number = try text.replace(",", "").to_int()
  if text.has(',') and (text.strip_prefix("+") else text) != number.with_commas() { return none }
  number
}
