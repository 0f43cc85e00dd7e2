// A column of numbers that takes only as many bits for each as its largest one needs.
//
// The numbers lie end to end in 64-bit words, lowest bit first, and one may straddle two words. A
// spare word at the end lets every read take two words, with no branch.

type Width = Int where 0 <= it <= 63
type Shift = Int where 0 <= it <= 63

pub type Column {
  words: List<u64>,
  width: Width,
  pub readonly size: Size,
  pub readonly numbers: ProofOnly<List<Size>>,
}
  claim @size == @numbers.size
  claim every i in 0..@size { holds(@words, i * @width, @width, @numbers[i]) }

pub fn Column.new(numbers: [Size]) -> Column {
  claim result.numbers == numbers

  width = width_needed(numbers)
  var words = List.filled(numbers.size * width / 64 + 2, u64(0))
  for at, number in numbers {
    invariant every i in 0..at { holds(words, i * width, width, numbers[i]) }

    append(edit words, at * width, proof_only(width), u64(number))
  }

  Column { words, width, size: numbers.size, numbers: proof_only(numbers) }
}

pub fn Column.get(self, index: Int) -> Size {
  require 0 <= index < @size

  // Every number comes back as it was given.
  claim result == @numbers[index]

  bit = index * @width
  prove holds(@words, bit, @width, @numbers[index])
  Int(field(@words[bit / 64], @words[bit / 64 + 1], bit % 64, @width))
}

pub fn Column.byte_size(self) -> Int { 8 * @words.size }

spec fn holds(words: [u64], bit: Int, width: Width, number: Int) -> Bool {
  0 <= bit
    and bit / 64 + 1 < words.size
    and field(words[bit / 64], words[bit / 64 + 1], bit % 64, width) == number
}

fn width_needed(numbers: [Size]) -> Width {
  claim every number in numbers { u64(number) <= mask(result) }

  u64(numbers.max() else 0).bit_width()
}

// Writes a number at `bit`, and keeps all that lie before it.
fn append(edit words: [u64], bit: Size, width: ProofOnly<Width>, number: u64) {
  require bit / 64 + 1 < words.size
  proved require number <= mask(width)
  claim holds(words, bit, width, number)
  claim every earlier: Int, kept: Int {
    if earlier + width <= bit and holds(old words, earlier, width, kept) {
      holds(words, earlier, width, kept)
    }
  }

  word = words[bit / 64]
  shift = bit % 64
  words[bit / 64] = with_low_part(word, shift, number)
  words[bit / 64 + 1] = high_part(shift, number)

  proof reads_back(word, shift, width, number)
  proof keeps_earlier_fields(word, words[bit / 64], shift, width)
}

fn mask(width: Width) -> u64 { (u64(1) << width) - 1 }

// Reads `width` bits from a pair of words. Here and in `high_part`, a shift by `64 - shift` takes
// two steps, since no one shift can be by 64.
fn field(low: u64, high: u64, shift: Shift, width: Width) -> u64 {
  ((low >> shift) | ((high <<% 1) <<% (63 - shift))) & mask(width)
}

// Keeps a word's bits below `shift`, and fills the rest with as much of the number as fits.
fn with_low_part(word: u64, shift: Shift, number: u64) -> u64 {
  claim agree_below(shift, word, result) by bits

  (word & mask(shift)) | (number <<% shift)
}

// Returns the bits that didn't fit.
fn high_part(shift: Shift, number: u64) -> u64 { (number >> 1) >> (63 - shift) }

proof fn reads_back(word: u64, shift: Shift, width: Width, number: u64) {
  require number <= mask(width)
  claim field(with_low_part(word, shift, number), high_part(shift, number), shift, width)
    == number by bits
}

// A field that ends by bit `end` of a word doesn't depend on the bits above that. It may start in
// that word, or in the one before.
proof fn keeps_earlier_fields(word: u64, changed: u64, end: Shift, width: Width) {
  require agree_below(end, word, changed)
  claim every start: Shift, a: u64, b: u64 {
    if start + width <= end {
      field(changed, a, start, width) == field(word, b, start, width)
    }
  } by {
    keeps_field(word, changed, end, width, start, a, b)
  }

  claim every start: Shift, a: u64 {
    if start + width <= 64 + end {
      field(a, changed, start, width) == field(a, word, start, width)
    }
  } by {
    keeps_field(word, changed, end, width, start, a, a)
  }
}

proof fn keeps_field(
  word: u64,
  changed: u64,
  end: Shift,
  width: Width,
  start: Shift,
  a: u64,
  b: u64,
) {
  claim if agree_below(end, word, changed) and start + width <= end {
    field(changed, a, start, width) == field(word, b, start, width)
  } by bits

  claim if agree_below(end, word, changed) and start + width <= 64 + end {
    field(a, changed, start, width) == field(a, word, start, width)
  } by bits
}

spec fn agree_below(end: Shift, a: u64, b: u64) -> Bool { (a & mask(end)) == (b & mask(end)) }
