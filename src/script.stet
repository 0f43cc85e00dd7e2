// Reads a script of what the child does. README.md describes the format.
import ./book { Book, Language }
import ./lines { Line, Lines, Mistake }

pub type Action =
  | turn(page: Size?, flicker_ms: Size)  // A turn to no page shuts the book.
  | set_sensor(page: Size, is_on: Bool)
  | choose(Language)

pub data Event { at_ms: Size, action: Action }

// Whether the events are in order of time, and only name pages that the book has.
pub spec fn is_playable(events: [Event], page_count: Int) -> Bool {
  every j, event in events {
    is_inside(event.action, page_count) and every i in 0..j { events[i].at_ms <= event.at_ms }
  }
}

pub spec fn is_inside(action: Action, page_count: Int) -> Bool {
  match action {
    :turn(some(page), _) | :set_sensor(page, _) => page < page_count
    :turn(none, _) | :choose(_) => true
  }
}

pub fn parse(text: Str, source: Book) -> List<Event> fails Mistake {
  claim if succeeds { is_playable(result, source.pages.size) }

  // No line is dropped, however long the script is.
  claim if succeeds { result.size == Lines(text).count_left() }

  var lines = Lines(text), events = List<Event>()
  while lines.next() is some(line) {
    event = parse_event(line, source)
    if events.last() is some(last) and event.at_ms < last.at_ms {
      fail line.mistake("the time is earlier than the one above it")
    }

    events.push(event)
  }

  events
}

fn parse_event(take line: Line, source: Book) -> Event {
  claim if succeeds { is_inside(result.action, source.pages.size) }

  at_ms = line.milliseconds()
  action: Action = match line.word() {
    "turn" => {
      page = parse_page(edit line, source)
      :turn(page, parse_flicker(edit line))
    }
    "close" => :turn(none, parse_flicker(edit line))
    "sensor" => {
      page = parse_page(edit line, source)
      :set_sensor(page, parse_level(edit line))
    }
    "language" => :choose(line.language(source.languages))
    else => fail line.mistake("expected turn, close, sensor or language")
  }

  line.finish()
  end_ms = if action is :turn(_, flicker_ms) { at_ms + flicker_ms } else { at_ms }
  if Size.of(end_ms) is some(ms) and source.format.frame_at(ms) is not none {
    return Event { at_ms, action }
  }

  fail line.mistake("a WAV file can't last that long")
}

fn parse_page(edit line: Line, source: Book) -> Size {
  if line.word().parse_digits(10) is some(number) and 1 <= number <= source.pages.size {
    return number - 1
  }

  fail line.mistake("expected a page from 1 to {source.pages.size}")
}

fn parse_flicker(edit line: Line) -> Size {
  if line.accept("flicker") { line.milliseconds() } else { 0 }
}

fn parse_level(edit line: Line) -> Bool {
  match line.word() {
    "on" => true
    "off" => false
    else => fail line.mistake("expected on or off")
  }
}
