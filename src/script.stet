// Reads a script of what the child does. README.md describes the format.
import ./book { Book, Language, Page, Place, Spot, has_spot }
import ./lines { Line, Lines, Mistake }

pub type Action =
  | turn(page: Size?, flicker_ms: Size)  // A turn to no page shuts the book.
  | set_sensor(page: Size, is_on: Bool)
  | choose(Language)
  | touch(Spot)

pub data Event { at_ms: Size, action: Action }
pub data Touch { at_ms: Size, spot: Spot }

// Whether the events are in order of time, and only name pages and words that the book has.
pub spec fn is_playable(events: [Event], pages: [Page]) -> Bool {
  every j, event in events {
    is_in_book(event.action, pages) and every i in 0..j { events[i].at_ms <= event.at_ms }
  }
}

spec fn is_in_book(action: Action, pages: [Page]) -> Bool {
  is_inside(action, pages.size) and if action is :touch(spot) { has_spot(pages, spot) }
}

// Whether any sensor that an action names is there.
pub spec fn is_inside(action: Action, page_count: Int) -> Bool {
  match action {
    :turn(some(page), _) | :set_sensor(page, _) => page < page_count
    :turn(none, _) | :choose(_) | :touch(_) => true
  }
}

pub fn parse(text: Str, source: Book) -> List<Event> fails Mistake {
  claim if succeeds { is_playable(result, source.pages) }

  // No line is dropped, however long the script is.
  claim if succeeds { result.size == Lines(text).count_left() }

  var lines = Lines(text), events = List<Event>()
  while lines.next() is some(line) {
    event = parse_event(line, source)
    if events.last() is some(last) and event.at_ms < last.at_ms {
      fail line.mistake("the time is earlier than the one above it")
    }

    events.push(event)
  }

  events
}

fn parse_event(take line: Line, source: Book) -> Event {
  claim if succeeds { is_in_book(result.action, source.pages) }

  at_ms = line.milliseconds()
  action: Action = match line.word() {
    "turn" => {
      page = parse_page(edit line, source)
      :turn(page, parse_flicker(edit line))
    }
    "close" => :turn(none, parse_flicker(edit line))
    "sensor" => {
      page = parse_page(edit line, source)
      :set_sensor(page, parse_level(edit line))
    }
    "language" => :choose(line.language(source.languages))
    "touch" => :touch(parse_spot(edit line, source))
    else => fail line.mistake("expected turn, close, sensor, language or touch")
  }

  line.finish()
  end_ms = if action is :turn(_, flicker_ms) { at_ms + flicker_ms } else { at_ms }
  if Size.of(end_ms) is some(ms) and source.format.frame_at(ms) is not none {
    return Event { at_ms, action }
  }

  fail line.mistake("a WAV file can't last that long")
}

fn parse_page(edit line: Line, source: Book) -> Size {
  index_of(line.word(), source.pages.size)
    else fail line.mistake("expected a page from 1 to {source.pages.size}")
}

// The language comes last, so the word's number can't be checked until that has been read.
fn parse_spot(edit line: Line, source: Book) -> Spot {
  page = parse_page(edit line, source)
  sentences = source.pages[page].sentences
  if sentences.is_empty() { fail line.mistake("page {page + 1} has no words") }
  sentence = index_of(line.word(), sentences.size)
    else fail line.mistake("expected a sentence from 1 to {sentences.size}")

  number = line.word()
  language = line.language(source.languages)
  name = source.languages.name(language)
  count = sentences[sentence].recording(language).words.size
  if count == 0 { fail line.mistake("the sentence has no words in {name}") }
  word =
    index_of(number, count) else fail line.mistake("expected a word from 1 to {count} in {name}")

  Spot { place: Place { page, sentence, language }, word }
}

// Reads a number from 1 to `count`, and returns it counted from 0.
fn index_of(digits: Str, count: Size) -> Size? {
  if digits.parse_digits(10) is some(number) and 1 <= number <= count { number - 1 } else { none }
}

fn parse_flicker(edit line: Line) -> Size {
  if line.accept("flicker") { line.milliseconds() } else { 0 }
}

fn parse_level(edit line: Line) -> Bool {
  match line.word() {
    "on" => true
    "off" => false
    else => fail line.mistake("expected on or off")
  }
}
