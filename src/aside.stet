// Says a word that the child has touched, and keeps the pause after it. The story waits meanwhile.
import ./book { Page, Spot, has_spot, recording_at, word_at }
import ./cues { Tables }
import ./narrator { is_in_step }
import ./speaker { Burst, Playback }

// The silence between a touched word and the story, in milliseconds.
pub type Pause = Int where 0 <= it <= 65_535

pub type Aside {
  pub readonly spot: Spot? = none,

  // The frames that are still to come.
  pub readonly word_left: Size = 0,
  pub readonly pause_left: Size = 0,
  pub readonly pages: ProofOnly<List<Page>>,
}
  claim if @spot is some(spot) {
    has_spot(@pages, spot) and @word_left <= word_at(@pages, spot).end - word_at(@pages, spot).start
  } else {
    @word_left == 0 and @pause_left == 0
  }

pub fn Aside.new(tables: Tables) -> Aside {
  claim result.pages == tables.pages and result.spot is none

  Aside { pages: proof_only(tables.pages) }
}

// Starts a word from its first frame, in place of any other word or pause.
pub fn Aside.start(edit self, tables: Tables, spot: Spot, pause_frames: Size) {
  proved require tables.pages == @pages and has_spot(@pages, spot)
  claim @pages == old @pages and @spot == spot and @pause_left == pause_frames
  claim @word_left == word_at(@pages, spot).end - word_at(@pages, spot).start

  cue = tables.cue(spot.place, spot.word) else panic("the book has the word")
  self = Aside { spot, word_left: cue.end - cue.start, pause_left: pause_frames, pages: @pages }
}

pub fn Aside.stop(edit self) {
  claim @pages == old @pages and @spot is none

  self = Aside { pages: @pages }
}

// Returns up to `max_frames` of the word or the pause, or none once both are over.
pub fn Aside.play(edit self, tables: Tables, max_frames: Size) -> Playback? {
  require max_frames > 0
  proved require tables.pages == @pages
  claim @pages == old @pages and @spot == old @spot

  // The word is played to its end with its own light on, and then comes the pause.
  claim match result {
    some(:sound(burst)) => @spot is some(spot)
      and burst.place == spot.place
      and burst.lit_word == spot.word
      and is_in_step(@pages, burst)
      and burst.address - recording_at(@pages, spot.place).address
        == word_at(@pages, spot).end - old @word_left
      and burst.frames == min(old @word_left, max_frames)
      and @word_left == old @word_left - burst.frames
      and @pause_left == old @pause_left
    some(:pause(frames)) => old @word_left == 0
      and 0 < frames == min(old @pause_left, max_frames)
      and @word_left == 0
      and @pause_left == old @pause_left - frames
    none => @word_left == 0 and @pause_left == 0 and identical(self, old self)
  }

  spot = try @spot
  if @word_left > 0 {
    cue = tables.cue(spot.place, spot.word) else panic("the book has the word")
    address = tables.clip(spot.place).address + cue.end - @word_left
    frames = min(@word_left, max_frames)
    @word_left -= frames
    return :sound(Burst { place: spot.place, address, frames, lit_word: spot.word })
  }

  if @pause_left == 0 { return none }
  frames = min(@pause_left, max_frames)
  @pause_left -= frames
  :pause(frames)
}
