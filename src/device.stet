// The book's firmware. A Device is all of its working memory, and the cue tables are its ROM.
import ./book { Language }
import ./cues { Tables }
import ./narrator { Burst, Narrator, is_in_step }
import ./sensors { Debouncer, Reading, Timing, held, is_gone }

pub type Device { pub readonly debouncer: Debouncer, pub readonly narrator: Narrator }
  claim @narrator.page == @debouncer.page

pub fn Device.new(tables: Tables, timing: Timing) -> Device {
  claim result.narrator.pages == tables.pages and result.debouncer.timing == timing
  claim result.debouncer.readings.is_empty()

  Device { debouncer: Debouncer(timing), narrator: Narrator(tables) }
}

// Runs once a millisecond, with what the page sensors and the language switch show.
pub fn Device.poll(edit self, reading: Reading, language: Language) {
  proved require if reading is some(page) { page < @narrator.pages.size }
  claim never allocates
  claim @debouncer.readings == old @debouncer.readings + [reading]
  claim @debouncer.timing == old @debouncer.timing and @narrator.pages == old @narrator.pages
  claim @narrator.language == language

  // The story keeps its place for as long as its page and its language stay the same.
  claim if @narrator.page == old @narrator.page and language == old @narrator.language {
    @narrator.sentence == old @narrator.sentence
      and @narrator.frames_played == old @narrator.frames_played
  }

  @debouncer.poll(reading)
  @narrator.follow(@debouncer.page, language)
}

// Runs when the speaker has room for more sound. Returns none if there's nothing to read.
pub fn Device.play(edit self, tables: Tables, max_frames: Size) -> Burst? {
  require max_frames > 0
  proved require tables.pages == @narrator.pages
  claim never allocates
  claim @narrator.pages == old @narrator.pages and identical(@debouncer, old @debouncer)

  // A word is lit only while its own sound is playing.
  claim if result is some(burst) {
    is_in_step(tables.pages, burst) and burst.frames <= max_frames
  }

  // A page is only heard if it has lain open for the whole settling time, and wasn't left long ago.
  claim if result is some(burst) {
    readings = @debouncer.readings
    timing = @debouncer.timing
    held(readings, burst.place.page, timing.settle_ms, @debouncer.settled_at.value)
      and not is_gone(readings, burst.place.page, timing.release_ms)
  }

  @narrator.play(tables, max_frames)
}

// States a rule about two calls, and is only here for its claim. If the language is switched on an
// open page, the next sound is the very start of the matching sentence.
pub fn switch_resumes_at_match(
  edit device: Device,
  tables: Tables,
  place: book.Place,
  max_frames: Size,
) -> ProofOnly<Bool> {
  require max_frames > 0
  proved require tables.pages == device.narrator.pages and book.has_place(tables.pages, place)
  proved require device.narrator.page == place.page and device.narrator.sentence == place.sentence
  proved require device.narrator.language != place.language
  claim result

  device.poll(place.page, place.language)
  next = device.play(tables, max_frames)
  proof_only(
    next is some(burst)
      and burst.place == place
      and burst.address == book.recording_at(tables.pages, place).address
  )
}
