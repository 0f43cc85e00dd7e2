// Walks through the cue tables, and says what to play and what to light.
//
// One position, counted in frames, drives both the sound and the lights, so they can't drift apart.
import ./book { Language, Page, Place, Recording, has_place, recording_at }
import ./cues { Tables }
import ./speaker { Burst }

pub type Narrator {
  pub readonly language: Language = :first,
  pub readonly page: Size? = none,

  // The sentence only moves on when the next one is heard, so it stays at the last on a page.
  pub readonly sentence: Size = 0,
  pub readonly frames_played: Size = 0,
  words_ended: Size = 0,
  pub readonly pages: ProofOnly<List<Page>>,
}
  claim if @page is some(page) { page < @pages.size }
  claim if @page is some(page) and has_place(@pages, @place(page)) {
    is_position(recording_at(@pages, @place(page)), @frames_played, @words_ended)
  } else {
    @sentence == 0 and @frames_played == 0 and @words_ended == 0
  }

spec fn is_position(recording: Recording, frame: Int, words_ended: Int) -> Bool {
  frame <= recording.frames
    and words_ended <= recording.words.size
    and every w, word in recording.words { (word.end <= frame) == (w < words_ended) }
}

// Whether a burst's sound is all from its recording, all of it belongs to the word that's lit, and
// none of it belongs to a word that's dark.
pub spec fn is_in_step(pages: [Page], burst: Burst) -> Bool {
  if not has_place(pages, burst.place) { return false }
  recording = recording_at(pages, burst.place)
  start = burst.address - recording.address
  end = start + burst.frames
  if burst.lit_word is some(lit) and lit >= recording.words.size { return false }

  0 <= start < end <= recording.frames and every w, word in recording.words {
    if burst.lit_word == w {
      word.start <= start and end <= word.end
    } else {
      word.end <= start or end <= word.start
    }
  }
}

pub spec fn Narrator.is_finished(self) -> Bool {
  page = @page else return true
  count = @pages[page].sentences.size
  count == 0 or @sentence == count - 1 and @is_at_sentence_end()
}

pub spec fn Narrator.is_at_sentence_end(self) -> Bool {
  @page is some(page)
    and has_place(@pages, @place(page))
    and @frames_played == recording_at(@pages, @place(page)).frames
}

pub spec fn Narrator.resume_frame(self) -> Int {
  if @page is some(page) and has_place(@pages, @place(page)) {
    recording_at(@pages, @place(page)).resume_frame(@frames_played)
  } else {
    0
  }
}

pub fn Narrator.new(tables: Tables) -> Narrator {
  claim result.pages == tables.pages and result.page is none

  Narrator { pages: proof_only(tables.pages) }
}

// Goes to the top of another page, or to the start of the same sentence in another language.
pub fn Narrator.follow(edit self, page: Size?, language: Language) {
  proved require if page is some(index) { index < @pages.size }
  claim @page == page and @language == language and @pages == old @pages
  claim @sentence == if page == old @page { old @sentence } else { 0 }
  claim if page == old @page and language == old @language {
    @frames_played == old @frames_played
  } else {
    @frames_played == 0
  }

  if page == @page and language == @language { return }
  sentence = if page == @page { @sentence } else { 0 }
  self = Narrator { page, language, sentence, pages: @pages }
}

// If the story is partway through a word, goes back to that word's start.
pub fn Narrator.back_up(edit self, tables: Tables) {
  proved require tables.pages == @pages
  claim identical(self, Narrator { ..old self, frames_played: @frames_played })
  claim @frames_played == (old self).resume_frame()

  page = @page else return
  if tables.sentence_count(page) == 0 { return }
  cue = tables.cue(@place(page), @words_ended) else return
  if cue.start < @frames_played { @frames_played = cue.start }
}

pub fn Narrator.has_more(self, tables: Tables) -> Bool {
  proved require tables.pages == @pages
  claim result == not @is_finished()

  page = @page else return false
  count = tables.sentence_count(page)
  count > 0 and (@sentence + 1 < count or @frames_played < tables.clip(@place(page)).frames)
}

// Returns the next burst, of up to `max_frames`, or none if there's nothing left to read.
pub fn Narrator.play(edit self, tables: Tables, max_frames: Size) -> Burst? {
  require max_frames > 0
  proved require tables.pages == @pages
  claim @page == old @page and @language == old @language and @pages == old @pages
  claim if result is some(burst) { is_in_step(@pages, burst) and burst.frames <= max_frames }

  // The page is read to its end, and no frame or sentence is skipped or repeated.
  claim (result is none) == (old self).is_finished()
  claim if result is none { identical(self, old self) }
  claim if result is some(burst) {
    moves_on = (old self).is_at_sentence_end()
    start = if moves_on { 0 } else { old @frames_played }
    burst.place == @place(burst.place.page)
      and @page == burst.place.page
      and @sentence == old @sentence + Int(moves_on)
      and burst.address == recording_at(@pages, burst.place).address + start
      and @frames_played == start + burst.frames
  }

  page = try @page
  sentence_count = tables.sentence_count(page)
  if sentence_count == 0 { return none }

  var clip = tables.clip(@place(page))
  if @frames_played == clip.frames {
    if @sentence + 1 == sentence_count { return none }
    self = Narrator { ..self, sentence: @sentence + 1, frames_played: 0, words_ended: 0 }
    clip = tables.clip(@place(page))
  }

  place = @place(page)
  start = @frames_played
  (is_lit, next_change) = light_at(start, tables.cue(place, @words_ended), clip)
  lit_word = if is_lit { some(@words_ended) } else { none }
  frames = min(next_change - start, max_frames)

  @frames_played += frames
  if is_lit and @frames_played == next_change { @words_ended += 1 }
  Burst { place, address: clip.address + start, frames, lit_word }
}

// Returns whether the next word to end is lit at a frame, and the frame at which that changes.
fn light_at(frame: Size, next_word: cues.Cue?, clip: cues.Clip) -> (Bool, Size) {
  cue = next_word else return (false, clip.frames)
  if frame < cue.start { (false, cue.start) } else { (true, cue.end) }
}

fn Narrator.place(self, page: Size) -> Place {
  Place { page, sentence: @sentence, language: @language }
}
