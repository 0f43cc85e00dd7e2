// What a script does to the sensors, the switch and the words, as README.md tells it. This is only
// for claims, and shares no code with the Board that it checks.
import ./book { Language, Spot }
import ./script { Event }
import ./sensors { Reading }

spec fn all_but_last(events: [Event]) -> [Event] { events[..max(events.size - 1, 0)] }

// Whether a page's sensor is on after some events.
pub spec fn is_on(events: [Event], page: Int) -> Bool {
  last = events.last() else return false
  match last.action {
    :turn(opened, _) => opened is some(index) and index == page
    :set_sensor(index, level) if index == page => level
    else => is_on(all_but_last(events), page)
  }
}

pub spec fn is_only_one_on(events: [Event], page_count: Size, page: Int) -> Bool {
  every other in 0..page_count { is_on(events, other) == (other == page) }
}

// What the sensors show after some events, once any flicker is over.
pub spec fn steady_reading(events: [Event], page_count: Size) -> Reading {
  claim if result is some(page) {
    page < page_count and is_only_one_on(events, page_count, page)
  }

  claim every page in 0..page_count {
    if is_only_one_on(events, page_count, page) { result == page }
  }

  range_list(0, page_count).find_where(page => is_only_one_on(events, page_count, page))
}

// What the sensors show at a time, if these are the events so far.
pub spec fn reading_after(events: [Event], page_count: Size, ms: Int) -> Reading {
  last = events.last() else return none
  match last.action {
    :choose(_) | :touch(_) => reading_after(all_but_last(events), page_count, ms)
    :turn(_, flicker_ms) if ms - last.at_ms < flicker_ms and (ms - last.at_ms) % 6 >= 3 =>
      steady_reading(all_but_last(events), page_count)
    else => steady_reading(events, page_count)
  }
}

// The time from which the sensors stay as they are, if there are no more events.
pub spec fn steady_from(events: [Event]) -> Int {
  last = events.last() else return 0
  match last.action {
    :turn(_, flicker_ms) => last.at_ms + flicker_ms
    :set_sensor(_, _) => last.at_ms
    :choose(_) | :touch(_) => steady_from(all_but_last(events))
  }
}

pub spec fn language_after(events: [Event]) -> Language {
  last = events.last() else return :first
  if last.action is :choose(language) { language } else { language_after(all_but_last(events)) }
}

// The last word to be touched in a millisecond, if these are the events so far.
pub spec fn touch_after(events: [Event], ms: Int) -> Spot? {
  claim if result is some(spot) {
    any event in events { event.at_ms == ms and event.action == :touch(spot) }
  }

  last = events.last() else return none
  :touch(spot) = last.action else return touch_after(all_but_last(events), ms)
  if last.at_ms == ms { spot } else { none }
}
