test "the layout, worked by hand" {
  column = Column([5, 0, 7, 2])
  expect column.width == 3
  expect column.words == [0b010_111_000_101, 0]
  expect column.byte_size() == 16
}

test "zeros take no bits" {
  column = Column(List.filled(1000, 0))
  expect column.words.size == 2 and column.get(999) == 0
}

// Follows the layout one bit at a time.
fn plainly_packed(numbers: [Size], width: Int) -> List<u64> {
  var words = List.filled(numbers.size * width / 64 + 2, u64(0))
  for bit in 0..numbers.size * width {
    if (numbers[bit / width] >> (bit % width)) & 1 == 1 { words[bit / 64] |= u64(1) << (bit % 64) }
  }

  words
}

test "packing matches a plain version, and reads back" (numbers: List<Size>) {
  column = Column(numbers)
  expect column.words == plainly_packed(numbers, column.width)
  for i, number in numbers { expect column.get(i) == number }
}

test "every width, at every place in a word" {
  for width in 1..=56 {
    numbers: List<Size> = List.filled_by(130, i => if i % 3 == 1 { 0 } else { (1 << width) - 1 })
    column = Column(numbers)
    expect column.width == width
    for i, number in numbers { expect column.get(i) == number }
  }
}
