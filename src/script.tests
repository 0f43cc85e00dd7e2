import ./helpers { small_book }

const every_action = """
  0 turn 1
  # A comment
  10 turn 4 flicker 30
  10 language Yoruba
  50 sensor 2 on
  51 sensor 2 off
  90 close flicker 5
  95 touch 1 2 1 Yoruba
  """

fn mistake_in(text: Str) -> Text {
  source = small_book()
  _ = parse(text, source) catch e { return "{e.line_number}: {e.message}" }
  "none"
}

test "every action is read" {
  events = parse(every_action, small_book())
  expect events.map(event => event.at_ms) == [0, 10, 10, 50, 51, 90, 95]
  expect events.map(event => event.action) == [
    :turn(0, 0),
    :turn(3, 30),
    :choose(:second),
    :set_sensor(1, true),
    :set_sensor(1, false),
    :turn(none, 5),
    :touch(Spot { place: Place { page: 0, sentence: 1, language: :second }, word: 0 }),
  ]
}

fn book_with_pages(count: Size) -> Book {
  Book { ..small_book(), pages: List.filled(count, book.Page { sentences: [] }) }
}

test "every page of a large book can be named, at any time that a WAV file reaches" {
  var text = "", expected = List<Event>()
  for page in 0..1000 {
    at_ms = page * 4_290_000
    text.add("{at_ms} turn {page + 1} flicker {page * 1000}\n")
    text.add("{at_ms} sensor {page + 1} {if page % 2 == 0 { "on" } else { "off" }}\n")
    text.add("{at_ms} language {if page % 2 == 0 { "Yoruba" } else { "English" }}\n")
    text.add("{at_ms} close flicker {page}\n")
    expected.extend([
      Event { at_ms, action: :turn(page, page * 1000) },
      Event { at_ms, action: :set_sensor(page, page % 2 == 0) },
      Event { at_ms, action: :choose(if page % 2 == 0 { :second } else { :first }) },
      Event { at_ms, action: :turn(none, page) },
    ])
  }

  expect parse(text, book_with_pages(1000)) == expected
}

test "mistakes are named, with their lines" {
  expect mistake_in("5 turn 1\n\n4 close") == "3: the time is earlier than the one above it"
  expect mistake_in("turn 1") == "1: expected a time in whole milliseconds"
  expect mistake_in(each("0", "0 tear 1")) == "1: expected turn, close, sensor, language or touch"
  expect mistake_in(each("0 turn", "0 turn 0", "0 turn 5", "0 sensor 5 on"))
    == "1: expected a page from 1 to 4"
  expect mistake_in("0 sensor 1 up") == "1: expected on or off"
  expect mistake_in("0 language Igbo") == "1: expected English or Yoruba"
  expect mistake_in("0 turn 1 slowly") == `1: didn't expect "slowly"`
  expect mistake_in(each("5000000000 close", "0 close flicker 5000000000"))
    == "1: a WAV file can't last that long"
}

test "a touch has to name a word that the book has" {
  expect mistake_in("0 touch {each("", "0 1 1 English", "5 1 1 English")}")
    == "1: expected a page from 1 to 4"
  expect mistake_in("0 touch 3 1 1 English") == "1: page 3 has no words"
  expect mistake_in("0 touch 1 {each("", "0 1 English", "3 1 English")}")
    == "1: expected a sentence from 1 to 2"
  expect mistake_in("0 touch 1 1 {each("0", "3", "-1", "Ẹ", "99999999999999999999")} Yoruba")
    == "1: expected a word from 1 to 2 in Yoruba"
  expect mistake_in("0 touch 1 1 {each("", "1", "1 Igbo")}") == "1: expected English or Yoruba"
  expect mistake_in("0 touch 1 1 1 English twice") == `1: didn't expect "twice"`
}

test "a touch's word is counted in its own language, which may have none" {
  text = "languages a b\npage 1\nsentence\nsample a xy\n0 1 x\n1 2 y\nsample b xy"
  source = helpers.parse_book(text, name => helpers.wav_file(helpers.one_per_ms, name))
  expect parse("0 touch 1 1 2 a", source).size == 1
  expect parse("0 touch 1 1 1 b", source) fails Mistake {
    line_number: 1,
    message: "the sentence has no words in b",
  }
}

test "a damaged script is read or refused, without a panic" (position: u16, byte: u8?) {
  var text = copy every_action.bytes
  index = Int(position) % text.size
  if byte is some(new_byte) { text[index] = new_byte } else { text.truncate(index) }
  _ = mistake_in(text.utf8_lossy())
}
