// What book.txt and a script have in common: each line is a few words with any spacing, and blank
// lines and lines that start with # are skipped.
import unicode
import ./book { Language, Languages }

const spaces = ascii_set(" \t")
const byte_order_mark = "\u{feff}"

pub data Mistake { line_number: Int, message: Text }

pub type Line {
  number: Int,
  pub readonly rest: Str,  // The part that hasn't been read, with no spaces around it.
}

pub type Lines { unread: Deque<Line> }

pub fn Lines.new(text: Str) -> Lines {
  var unread = Deque<Line>()
  for index, line in split_lines(text.trim_prefix(byte_order_mark)) {
    rest = line.trim()
    if rest.is_empty() or rest.starts_with("#") { continue }
    unread.push_back(Line { number: index + 1, rest })
  }

  Lines { unread }
}

// A line ending that was missed would hide the next line in a comment or a word. A stray CR or a
// form feed just before an LF isn't counted as another line.
fn split_lines(text: Str) -> List<Str> {
  text.lines().flat_map(line => unicode.split_where(line.trim_end(), ends_line))
}

fn ends_line(character: Char) -> Bool {
  character is '\r' | '\u{b}' | '\u{c}' | '\u{85}' | '\u{2028}' | '\u{2029}'
}

pub spec fn Lines.count_left(self) -> Int { @unread.size }

pub fn Lines.next(edit self) -> Line? { @unread.pop_front() }

// If the next line starts with this keyword, returns the rest of it.
pub fn Lines.next_after(edit self, keyword: Str) -> Line? {
  var line = try @unread.first()
  if not line.accept(keyword) { return none }
  _ = @unread.pop_front()
  line
}

pub fn Lines.next_with_number(edit self) -> Line? {
  if @unread.first() is some(line) and line.rest[0].is_digit() { @next() } else { none }
}

pub fn Line.mistake(self, message: Str) -> Mistake { Mistake { line_number: @number, message } }

// Returns an empty word at the end of the line.
pub fn Line.word(edit self) -> Str {
  (word, rest) = @rest.cut_in(spaces)
  @rest = (rest else "").trim_start()
  word
}

// Reads the next word only if it's this one.
pub fn Line.accept(edit self, keyword: Str) -> Bool {
  if @rest.cut_in(spaces).0 != keyword { return false }
  _ = @word()
  true
}

pub fn Line.milliseconds(edit self) -> Size fails Mistake {
  if @word().parse_digits(10) is some(number) and Size.of(number) is some(ms) { return ms }
  fail @mistake("expected a time in whole milliseconds")
}

pub fn Line.language(edit self, languages: Languages) -> Language fails Mistake {
  name = @word()
  languages.find(name) else fail @mistake("expected {languages.first} or {languages.second}")
}

pub fn Line.finish(self) fails Mistake {
  if not @rest.is_empty() { fail @mistake("didn't expect \"{@rest}\"") }
}

test "comments, blank lines, spacing and a Windows editor's marks are skipped" {
  var lines = Lines("\u{feff}# note\r\n\r\n\tpage \t 12  Ìjàpá nìyí \r\n")
  expect lines.next_after("pag") is none and lines.next_with_number() is none
  var line = try lines.next_after("page")
  expect line.milliseconds() == 12
  expect line.finish() fails Mistake { line_number: 3, message: "didn't expect \"Ìjàpá nìyí\"" }
  expect lines.next() is none
}

test "a time is a whole number that isn't negative" {
  var line = Line {
    number: 1,
    rest: each("", "-1", "1.5", "2s", "9223372036854775807", "99999999999999999999"),
  }

  expect line.milliseconds() fails Mistake { .. }
}

// Every line ending that Unicode recognizes.
const endings: List<Text> = ["\n", "\r\n", "\r", "\u{b}", "\u{c}", "\u{85}", "\u{2028}", "\u{2029}"]

type Ending = Int where 0 <= it < 8

test "each line is read by itself, with its own number, however the lines end" (
  written: List<(Bool, Ending)>,
) {
  var text = "", expected = List<(Int, Text)>()
  for index, (is_comment, ending) in written {
    content = "{index} Ọ̀ṣun… Åbá"
    text.add("{if is_comment { "#" } else { " " }}{content}{endings[ending]}")
    if not is_comment { expected.push((index + 1, content)) }
  }

  var lines = Lines(text), found = List<(Int, Text)>()
  while lines.next() is some(line) { found.push((line.number, line.rest)) }
  expect found == expected
}

test "a blank line is counted once" {
  var lines = Lines("{each("\n\n", "\r\r", "\r\r\n\r\r\n", "\n\u{c}\n", "\u{2029}\u{2029}")}third")
  expect lines.next()?.number == 3
}
