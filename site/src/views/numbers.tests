test "a number reads back, whichever way the page prints it" (number: Int) {
  expect read_whole("{number}") == number and read_whole(" {number.with_commas()} ") == number
}

test "a comma anywhere else is refused" (number: u32) {
  (bare, marked) = ("{number}", Int(number).with_commas())
  for text in [bare, marked] {
    for at in 0..=text.size {
      typed = "{text[..at]},{text[at..]}"
      expect typed == marked or read_whole(typed) is none
    }
  }
}

expect read_whole("0,048") is none and read_whole("+1,440") == 1440
