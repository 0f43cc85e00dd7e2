// The simulated hardware: a sensor for each page, and a slide switch for the language.
import ./book { Language }
import ./script { Event }
import ./sensors { Reading }

const swing_ms = 3

// Until `end_ms`, the sensors swing back and forth to what they showed before a turn.
data Flicker { previous: Reading, start_ms: Size, end_ms: Int }

pub type Board {
  pub readonly levels: List<Bool>,
  pub readonly language: Language = :first,
  shown: Reading = none,  // What the levels show. They're only scanned when they change.
  flicker: Flicker = Flicker { previous: none, start_ms: 0, end_ms: 0 },
}
  claim if @shown is some(page) { page < @levels.size }
  claim if @flicker.previous is some(page) { page < @levels.size }

pub fn Board.new(page_count: Size) -> Board {
  claim result.levels.size == page_count

  Board { levels: List.filled(page_count, false) }
}

pub fn Board.apply(edit self, event: Event) {
  claim @levels.size == old @levels.size

  match event.action {
    :turn(page, flicker_ms) => {
      @levels.fill(false)
      if page is some(index) { @levels[index] = true }
      @rescan(event.at_ms, flicker_ms)
    }
    :set_sensor(page, is_on) => {
      @levels[page] = is_on
      @rescan(event.at_ms, 0)
    }
    :choose(language) => @language = language
  }
}

fn Board.rescan(edit self, now_ms: Size, flicker_ms: Size) {
  @flicker = Flicker { previous: @shown, start_ms: now_ms, end_ms: now_ms + flicker_ms }
  @shown = sensors.scan(@levels)
}

pub fn Board.is_steady(self, now_ms: Size) -> Bool { now_ms >= @flicker.end_ms }

// The first swing is to the new page, or the old one would seem to lie open for longer than it did.
pub fn Board.reading(self, now_ms: Size) -> Reading {
  claim if result is some(page) { page < @levels.size }

  if @is_steady(now_ms) { return @shown }
  swing = (now_ms - @flicker.start_ms) / swing_ms
  if swing % 2 == 0 { @shown } else { @flicker.previous }
}

test "a flicker swings between the two pages, and ends on time" {
  var board = Board(3)
  board.apply(Event { at_ms: 0, action: :turn(1, 0) })
  board.apply(Event { at_ms: 10, action: :turn(2, 11) })
  expect List.filled_by(15, ms => "{board.reading(10 + ms) else 9}").join("") == "222111222112222"
}

test "a stuck sensor hides the open page, and setting one ends a flicker" {
  var board = Board(3)
  board.apply(Event { at_ms: 0, action: :turn(1, 100) })
  board.apply(Event { at_ms: 5, action: :set_sensor(2, true) })
  expect board.reading(5) is none
  board.apply(Event { at_ms: 6, action: :set_sensor(2, false) })
  expect board.reading(each(6..20)) == 1
}
