import random

// A plain reader, written from the format's description.
fn decompressed(bytes: [u8]) -> List<u8> {
  var pixels = List<u8>(), runs = List<List<u8>>(), previous = List<u8>()
  var at = 0, width = 5
  loop {
    var code = 0
    for bit in 0..width {
      code += Int((bytes[(at + bit) / 8] >> ((at + bit) % 8)) & 1) << bit
    }

    at += width
    if code == 17 { return pixels }
    if code == 16 {
      (runs, previous, width) = (List.filled_by(18, i => List.filled(1, u8(i))), [], 5)
      continue
    }

    run = if code < runs.size { copy runs[code] } else { previous + [previous[0]] }
    if not previous.is_empty() and runs.size < 4096 { runs.push(previous + [run[0]]) }
    if runs.size == 1 << width and width < 12 { width += 1 }
    pixels.extend(run)
    previous = run
  }
}

test "pixels read back" (first: u8, rest: List<u8>) {
  pixels = ([first] + rest).map(pixel => pixel % 16)
  expect decompressed(compressed(pixels)) == pixels
}

test "noise reads back at each length where codes widen, and when they run out" {
  var dice = random.new(1)
  noise = List.filled_by(30_000, _ => u8(dice.below(16)))
  for size in 1..200 {
    expect decompressed(compressed(noise[..size])) == noise[..size]
  }

  expect decompressed(compressed(noise)) == noise
}
