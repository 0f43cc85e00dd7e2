// What the firmware hands to the speaker and the lights.
import ./book { Place }

// A run of frames for the speaker to fetch, during which the lights don't change.
pub data Burst {
  place: Place,
  address: Size,  // In the book's sound.
  frames: Size,
  lit_word: Size?,
}

// What the device plays next: some of the story or of a touched word, or the pause after that word.
pub type Playback = sound(Burst) | pause(frames: Size)
