import ./helpers { small_book }

// This is "Ìjàpá", whose sound is HIJK.
const tortoise = Spot { place: book.Place { page: 0, sentence: 1, language: :second }, word: 0 }

// Returns all the sound that's left, with a dash for each frame of the pause.
fn rest_of(edit aside: Aside, max_burst: Size = 100) -> Text {
  source = small_book()
  var sound = List<u8>()
  while aside.play(Tables(source.pages), max_burst) is some(playback) {
    match playback {
      :sound(burst) => sound.extend(source.sound[burst.address..][..burst.frames])
      :pause(frames) => sound.grow_by(frames, '-')
    }
  }

  sound.utf8_lossy()
}

test "a word is said whole and then comes its pause, whatever the burst size" {
  tables = Tables(small_book().pages)
  var aside = Aside(tables)
  expect rest_of(edit aside) == ""
  pause = each(0, 1, 5)
  aside.start(tables, tortoise, pause)
  expect rest_of(edit aside, max_burst: each(1..7)) == "HIJK" + "-".repeat(pause)
}

test "a word or its pause can be stopped or started again at any frame" {
  tables = Tables(small_book().pages)
  var aside = Aside(tables)
  aside.start(tables, tortoise, 3)
  for _ in 0..each(0..=7) { _ = aside.play(tables, 1) }
  if each(true, false) {
    aside.stop()
    expect rest_of(edit aside) == ""
  } else {
    aside.start(tables, tortoise, 2)
    expect rest_of(edit aside) == "HIJK--"
  }
}
