import ./helpers { small_book }

type Rig { sound: List<u8>, tables: Tables, narrator: Narrator }

fn rig_on(page: Size?) -> Rig {
  source = small_book()
  tables = Tables(source.pages)
  var narrator = Narrator(tables)
  narrator.follow(page, :first)
  Rig { sound: source.sound, tables, narrator }
}

// Returns the sound, and then the number of the lit word for each of its frames, or a dot.
fn Rig.listen(edit self, frames: Size, max_burst: Size = 100) -> Text {
  var sound = List<u8>(), lights = ""
  while sound.size < frames {
    burst = @narrator.play(@tables, min(max_burst, frames - sound.size)) else break
    sound.extend(@sound[burst.address..burst.address + burst.frames])
    light = if burst.lit_word is some(word) { "{word}" } else { "." }
    lights.add(light.repeat(burst.frames))
  }

  "{sound.utf8_lossy()}/{lights}"
}

test "a page is read once, with each word lit for its own frames, whatever the burst size" {
  var rig = rig_on(0)
  expect rig.listen(100, max_burst: each(1..8)) == "abcdefghij/.0011.0000"
  expect rig.listen(100) == "/"
}

test "a shut book and a picture are silent, in both languages" {
  var rig = rig_on(each(none, some(2)))
  rig.narrator.follow(rig.narrator.page, each(Language.all))
  expect rig.listen(100) == "/"
}

test "a switch at any moment resumes at the start of the last sentence heard" {
  var rig = rig_on(0)
  heard = each(0..=11)
  _ = rig.listen(heard)
  rig.narrator.follow(0, :second)
  expect rig.listen(100) == if heard <= 6 { "ABCDGHIJKL/0.11.0000." } else { "GHIJKL/.0000." }
}

test "the same page and language carry on" {
  var rig = rig_on(0)
  _ = rig.listen(4)
  rig.narrator.follow(0, :first)
  expect rig.listen(100) == "efghij/1.0000"
}

test "another page starts at its top" {
  var rig = rig_on(0)
  _ = rig.listen(8)
  rig.narrator.follow(1, :second)
  expect rig.listen(100) == "MNO/.00"
}

test "backing up at any frame repeats only a word that's partly heard, however often it's done" {
  var rig = rig_on(0)
  heard = each(0..=10)
  _ = rig.listen(heard)
  for _ in 0..each(1, 2) { rig.narrator.back_up(rig.tables) }
  from = [0, 1, 1, 3, 3, 5, 6, 6, 6, 6, 10][heard]
  expect rig.narrator.has_more(rig.tables) == (heard < 10)
  expect rig.listen(100) == "{"abcdefghij"[from..]}/{".0011.0000"[from..]}"
}

test "a shut book and a picture have nothing to back up over" {
  var rig = rig_on(each(none, some(2)))
  rig.narrator.back_up(rig.tables)
  expect not rig.narrator.has_more(rig.tables)
}
