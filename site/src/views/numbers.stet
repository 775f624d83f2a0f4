// Reads the numbers that she types.

// It may have commas that mark the thousands, as the page prints them, and no others.
pub fn read_whole(typed: Str) -> Int? {
  text = typed.trim()
  number = try text.replace(",", "").to_int()
  if not text.has(',') { return number }

  // The commas are right if printing the number puts them in the same places. `to_int` accepts a
  // plus sign, which is never printed, so "+1,440" is compared without it.
  without_plus = text.strip_prefix("+") else text
  if without_plus == number.with_commas() { number } else { none }
}
