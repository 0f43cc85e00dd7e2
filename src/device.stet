// The book's firmware. A Device is all of its working memory, and the cue tables are its ROM.
import ./aside { Aside }
import ./book { Language, Spot, has_spot }
import ./cues { Tables }
import ./narrator { Narrator, is_in_step }
import ./sensors { Debouncer, Reading, Timing, has_settled, is_gone, is_stopped_on }
import ./speaker { Playback }

pub type Device {
  pub readonly debouncer: Debouncer,
  pub readonly narrator: Narrator,
  pub readonly aside: Aside,
  pub readonly pause_frames: Size,  // The silence between a touched word and the story.
}
  // The narrator stays on a page that has been dropped for as long as its place is kept.
  claim if @debouncer.page is not none { @narrator.page == @debouncer.page }
  claim @aside.pages == @narrator.pages
  claim if @aside.spot is some(spot) { @debouncer.page == spot.place.page }

pub fn Device.new(tables: Tables, timing: Timing, pause_frames: Size) -> Device {
  claim result.narrator.pages == tables.pages and result.debouncer.timing == timing
  claim result.debouncer.readings.is_empty() and result.pause_frames == pause_frames

  Device {
    debouncer: Debouncer(timing),
    narrator: Narrator(tables),
    aside: Aside(tables),
    pause_frames,
  }
}

// Runs once a millisecond, with what the page sensors and the language switch show.
pub fn Device.poll(edit self, tables: Tables, reading: Reading, language: Language) {
  proved require tables.pages == @narrator.pages
  proved require if reading is some(page) { page < @narrator.pages.size }
  claim never allocates
  claim @debouncer.readings == old @debouncer.readings + [reading]
  claim @debouncer.timing == old @debouncer.timing and @narrator.pages == old @narrator.pages
  claim @narrator.language == language and @pause_frames == old @pause_frames

  // The story only stays on a page that isn't open while its place is kept.
  claim @narrator.page
    == if @debouncer.is_keeping_place() { old @narrator.page } else { @debouncer.page }

  // The story keeps its sentence for as long as its place is kept, and its place in that sentence
  // for as long as the language stays the same too, but for a word that a drop cuts.
  claim @narrator.sentence
    == if @narrator.page == old @narrator.page { old @narrator.sentence } else { 0 }
  claim if @narrator.page != old @narrator.page or language != old @narrator.language {
    @narrator.frames_played == 0
  } else if @debouncer.page is none and old @debouncer.page is not none {
    @narrator.frames_played == (old @narrator).resume_frame()
  } else {
    @narrator.frames_played == old @narrator.frames_played
  }

  // A touched word, or its pause, only lasts while its page stays open and the language the same.
  claim if @debouncer.page == old @debouncer.page and language == old @narrator.language {
    identical(@aside, old @aside)
  } else {
    @aside.spot is none
  }

  was_open = @debouncer.page
  @debouncer.poll(reading)
  page = if @debouncer.is_keeping_place() { @narrator.page } else { @debouncer.page }

  // A touched word and its pause have to carry on unless a page has opened or been dropped, a kept
  // place has run out, or the switch has moved. In most polls none of those has happened.
  if @debouncer.page == was_open and page == @narrator.page and language == @narrator.language {
    return
  }

  @aside.stop()
  @narrator.follow(page, language)
  if was_open is not none and @debouncer.page is none { @narrator.back_up(tables) }
}

// Runs after the poll, in a millisecond in which a word is touched. Returns whether it counts.
pub fn Device.touch(edit self, tables: Tables, spot: Spot) -> Bool {
  proved require tables.pages == @narrator.pages and has_spot(tables.pages, spot)
  claim never allocates
  claim result == (@debouncer.page == spot.place.page)
  claim if not result { identical(self, old self) }
  claim if result { @narrator.frames_played == (old @narrator).resume_frame() }

  if @debouncer.page != spot.place.page { return false }
  @narrator.back_up(tables)
  @aside.start(tables, spot, if @narrator.has_more(tables) { @pause_frames } else { 0 })
  true
}

// Runs when the speaker has room for more sound. Returns none if there's nothing left to play.
pub fn Device.play(edit self, tables: Tables, max_frames: Size) -> Playback? {
  require max_frames > 0
  proved require tables.pages == @narrator.pages
  claim never allocates
  claim @narrator.pages == old @narrator.pages and identical(@debouncer, old @debouncer)

  // A word is lit only while its own sound is playing.
  claim if result is some(:sound(burst)) {
    is_in_step(tables.pages, burst) and burst.frames <= max_frames
  }

  // A page is only heard if it has lain open for the whole settling time, and hasn't been left
  // since.
  claim if result is some(:sound(burst)) {
    readings = @debouncer.readings
    is_stopped_on(readings, @debouncer.timing, burst.place.page, readings.size)
  }

  proof if @debouncer.page is some(page) {
    sensors.is_open_while_stopped_on(
      @debouncer.readings, @debouncer.timing, page, @debouncer.readings.size,
    )
  }

  if @debouncer.page is none { return none }
  if @aside.play(tables, max_frames) is some(playback) { return playback }
  :sound(try @narrator.play(tables, max_frames))
}

// States a rule about two calls, and is only here for its claim. If the language is switched while
// a page is being read, the next sound is the very start of the matching sentence. The sensors may
// show anything in that poll, as they do in a flicker or the release time. A touched word or its
// pause may be under way. Only if the page is left in that same poll is it not heard again.
//
// rules.no_match_is_skipped only covers a Device that's driven as the simulator drives it, with
// just a millisecond's frames played after each poll. This covers one in any state, so it also
// holds for a real speaker that runs ahead or falls behind.
pub fn switch_resumes_at_match(
  edit device: Device,
  tables: Tables,
  reading: Reading,
  place: book.Place,
  max_frames: Size,
) -> ProofOnly<Bool> {
  require max_frames > 0
  proved require tables.pages == device.narrator.pages and book.has_place(tables.pages, place)
  proved require if reading is some(page) { page < tables.pages.size }
  proved require device.debouncer.page == place.page and device.narrator.sentence == place.sentence
  proved require device.narrator.language != place.language
  claim result

  device.poll(tables, reading, place.language)
  next = device.play(tables, max_frames)

  spec readings = device.debouncer.readings
  spec timing = device.debouncer.timing
  spec is_replaced = has_settled(readings, timing, readings.size) and reading != place.page
  spec is_released = is_gone(readings, place.page, timing.release_ms, readings.size)
  proof_only(
    if is_replaced or is_released {
      if next is some(:sound(burst)) { burst.place.page != place.page }
    } else {
      next is some(:sound(burst))
        and burst.place == place
        and burst.address == book.recording_at(tables.pages, place).address
    }
  )
}
