import ./helpers { small_book }

fn perform(script_text: Str) -> Performance {
  source = small_book()
  events = script.parse(script_text, source)
  timing = Timing { settle_ms: 4, release_ms: 4, keep_ms: 10 }
  run(Tables(source.pages), source.format, timing, 3, events)
}

// Returns the sound of each millisecond, with a dot for silence.
fn heard(script_text: Str) -> Text {
  performance = perform(script_text)
  var sound = List.filled(performance.frames, u8('.'))
  for passage in performance.passages {
    burst = passage.burst
    sound[passage.at..passage.end()].copy_from(small_book().sound[burst.address..][..burst.frames])
  }

  sound.utf8_lossy()
}

test "a run lasts until the script is over and the book is silent" {
  expect heard("") == ""
  expect heard("0 turn 1") == "...abcdefghij"
  expect heard("0 turn 3") == "..."
  expect heard("0 turn 1\n5 close") == "...abcde"
  expect heard("0 turn 2\n9 close") == "...mno......"
}

test "a page waits for its flicker to end" {
  expect heard("0 turn 2 flicker 10") == ".............mno"
}

test "the flicker of leaving a page doesn't help that page to settle" {
  expect heard("0 turn 1\n3 turn 2 flicker {each(0..20)}").replace(".", "") == "mno"
}

test "riffling through the book reads only the last page" {
  expect heard("0 turn 1\n3 turn 2\n6 turn 3\n9 turn 4") == "............xyz"
}

test "of events at the same time, only the outcome is seen" {
  expect heard("0 turn 1\n5 turn 2\n5 language Yoruba\n5 turn 1\n5 language English")
    == "...abcdefghij"
}

test "switching back and forth restarts the sentence each time" {
  expect heard("0 turn 1\n11 language Yoruba\n13 language English") == "...abcdefghGHghij"
}

test "there's one passage for each word and each gap" {
  expect perform("0 turn 1").passages.map(passage => (passage.at, passage.burst.lit_word else -1))
    == [(3, -1), (4, 0), (6, 1), (8, -1), (9, 0)]
}

test "a run goes on through a touched word and its pause, but a finished page has no pause" {
  expect heard("0 turn 2\n4 touch 2 1 1 Yoruba") == "...mNO...mno"
  expect heard("0 turn 2\n5 touch 2 1 1 Yoruba") == "...mnNO...o"
  expect heard("0 turn 2\n6 touch 2 1 1 Yoruba") == "...mnoNO"
  expect heard("0 turn 2\n4 touch 2 1 1 Yoruba\n4 close") == "...mNO."
}

test "a touch follows its millisecond's poll, wherever its line is" {
  expect heard("0 turn 2\n7 touch 2 1 1 English\n7 language Yoruba") == "...mno.mn...MNO"
}

test "only a millisecond's last touch is seen, even if that one is ignored" {
  (open, shut) = ("4 touch 2 1 1 Yoruba", "4 touch 1 1 1 English")
  expect heard("0 turn 2\n{shut}\n{open}") == "...mNO...mno"
  expect perform("0 turn 2\n{shut}\n{open}").ignored.is_empty()
  expect heard("0 turn 2\n{open}\n{shut}") == "...mno"
  expect perform("0 turn 2\n{shut}\n{open}\n{shut}").ignored.map(touch => touch.at_ms) == [4]
}

test "an ignored touch isn't saved for later, though the run lasts until its line" {
  expect heard("0 turn 2\n2 touch 2 1 1 Yoruba") == "...mno"
  expect heard("0 turn 2\n9 touch 1 1 1 Yoruba") == "...mno..."
}

test "a touched word has a passage of its own, even beside the same word" {
  passages = perform("0 turn 4\n4 touch 4 1 1 English\n7 touch 4 1 1 English").passages
  expect passages.map(passage => (passage.at, passage.end())) == [(3, 4), (4, 7), (7, 10), (13, 16)]
}

test "a run waits for a page that's settling again, but not for one that might come back" {
  expect heard("0 turn 1\n4 close") == "...abcd"
  expect heard("0 turn 1\n4 close\n8 turn 1") == "...abcd....defghij"
  expect heard("0 turn 2\n4 close\n8 turn 2") == "...mno....."
}

test "a switch and a turn still work after more than an hour" {
  set_time_limit(120s)
  performance = perform("4200000 turn 1\n4200011 language Yoruba\n4200013 turn 2")
  sound = small_book().sound
  late = performance.passages.map(passage => {
    "{passage.at - 4_200_000}{sound[passage.burst.address..][..passage.burst.frames].utf8_lossy()}"
  })

  expect late.join(" ") == "3a 4bc 6de 8f 9gh 11G 12HIJK 16M 17NO"
  expect performance.frames == 4_200_019
}

test "a run that outlasts a WAV file fails" {
  fastest = wav.Format { rate: 0xffff_ffff, channels: 1, depth: 1 }
  events = [Event { at_ms: 0, action: :turn(0, 0) }]
  timing = Timing { settle_ms: 2000, release_ms: 4, keep_ms: 0 }
  expect run(Tables(small_book().pages), fastest, timing, 0, events) fails TooLong {}
}

test "a pause that outlasts a WAV file only fails if it isn't cut short" {
  source = small_book()
  fastest = wav.Format { rate: 0xffff_ffff, channels: 1, depth: 1 }
  timing = Timing { settle_ms: 4, release_ms: 4, keep_ms: 0 }
  touch = "0 turn 1\n3 touch 1 1 1 English"
  expect run(
    Tables(source.pages),
    fastest,
    timing,
    65_535,
    script.parse(touch, source),
  ) fails TooLong {}
  events = script.parse("{touch}\n10 close", source)
  expect run(Tables(source.pages), fastest, timing, 65_535, events).frames == fastest.frame_at(13)
}
