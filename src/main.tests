// These tests run the real main on a simulated machine.
import server/scenarios {
  CommandResult, check_all_or_nothing, check_concurrent, read_file_bytes, remove_file, run_command,
  write_file,
}
import ./helpers { one_per_ms, small_book_text, wav_file }
import ./wav

const play = "story turns --sound out.wav"

// What's in a book's folder.
data BookFiles { text: Text, samples: List<(Text, List<u8>)> }

fn BookFiles.replace(self, part: Str, replacement: Str) -> BookFiles {
  BookFiles { ..self, text: @text.replace(part, replacement) }
}

// Runs a scene on a machine that has the book in story/, and the script in turns.
fn with_book(book: BookFiles, turns: Str, scene: fn()) {
  files: List<(Str, [u8])> = [("story/book.txt", book.text), ("turns", turns)]
  scenarios.run(main, autostart: false, files: files, () => {
    for (name, contents) in book.samples { write_file("story/{name}", contents) }
    scene()
  })
}

fn small_book_files() -> BookFiles {
  names = "abcdef ABCD ghij GHIJKL mno MNO xyz XY".words()
  BookFiles {
    text: small_book_text,
    samples: names.map(name => (copy name, wav_file(one_per_ms, name))),
  }
}

// For the small book. She flips past page 2, stops on page 1 and switches in its second sentence.
const flip_and_switch = "0 turn 2\n399 turn 1\n805 language Yoruba"

fn after_silence(ms: Size, sound: [u8]) -> List<u8> {
  wav_file(one_per_ms, concat([List.filled(ms, u8(128)), sound]))
}

fn refusal(exit_code: Int, message: Str) -> CommandResult {
  CommandResult { exit_code, stderr: "talking-book: {message}\n" }
}

// Expects nothing but the message, and that there's still no out.wav.
fn expect_refusal(command: Str, exit_code: Int, message: Str) {
  expect run_command(command) == refusal(exit_code, message)
  expect read_file_bytes("out.wav") is none
}

test "a child flips past a page, stops on another and switches language" with scenarios {
  with_book(small_book_files(), flip_and_switch, () => {
    outcome = run_command(play)
    expect outcome.exit_code == 0
    expect outcome.stdout.replace("\t", " ") == """
      on_ms off_ms on_frame off_frame page sentence word language text
      799 801 799 801 1 1 1 English Good
      801 803 801 803 1 1 2 English morning
      804 805 804 805 1 2 1 English Tortoise
      806 810 806 810 1 2 1 Yoruba Ìjàpá

      """
    expect outcome.stderr.starts_with("The book needs 31 bytes of sound and 176 of cues")
    expect read_file_bytes("out.wav") == after_silence(798, "abcdefgGHIJKL")
  })
}

test "a script with an old Mac's line endings is played like any other" with scenarios {
  with_book(small_book_files(), "# She opens the book.\r0 turn 2\r", () => {
    expect run_command("{play} --settle 4").exit_code == 0
    expect read_file_bytes("out.wav") == after_silence(3, "mno")
  })
}

test "a script can name Yorùbá, though its accents were typed another way" with scenarios {
  book = small_book_files().replace("Yoruba", "Yor\u{f9}b\u{e1}")
  with_book(book, "0 language Yoru\u{300}ba\u{301}\n0 turn 2", () => {
    expect run_command("{play} --settle 4").exit_code == 0
    expect read_file_bytes("out.wav") == after_silence(3, "MNO")
  })
}

test "a refrain's sound is counted once, though it's named with and without ./" with scenarios {
  with_book(small_book_files().replace("xyz", "./mno"), flip_and_switch, () => {
    expect run_command(play).stderr.starts_with("The book needs 28 bytes of sound")
  })
}

test "the two waits can be set" with scenarios {
  with_book(small_book_files(), "0 turn 1\n5 close", () => {
    expect run_command("{play} --settle 4 --release 5").exit_code == 0
    expect read_file_bytes("out.wav") == after_silence(3, "abcdef")
  })
}

// Each option that takes a time, and the shortest that it accepts.
const time_options: List<(Text, Int)> = [
  ("--settle", 4),
  ("--release", 4),
  ("--pause", 0),
  ("--keep", 0),
]

// None of the options accepts these.
const bad_times: List<Text> = [
  "65536", "99999999999999999999", "-99999999999999999999", "0.5", "3.5", "400ms", "500ms", "long",
]

test "--help gives each time's range, and both of its ends are accepted" with scenarios {
  (option, shortest) = time_options[each(0..4)]
  with_book(small_book_files(), flip_and_switch, () => {
    help = run_command("--help").stdout.lines()
    expect help.any(line => line.contains(option) and line.contains("({shortest} to 65535)"))
    expect run_command("{play} {option} {shortest}").exit_code == 0
    expect run_command("{play} {option} 65535").exit_code == 0
  })
}

test "a time that's out of range or isn't a whole number is refused, and told the range"
    with scenarios {
  (option, shortest) = time_options[each(0..4)]
  var arguments: List<Text> = ["{option}="]
  too_short = List.filled_by(shortest + 1, index => "{index - 1}")  // From -1 up.
  for time in too_short + bad_times { arguments += ["{option} {time}", "{option}={time}"] }

  with_book(small_book_files(), flip_and_switch, () => {
    for argument in arguments {
      expect_refusal("{play} {argument}", 2, "{option} must be {shortest} to 65535 (see --help)")
    }
  })
}

// The first two waits would be filled by one swing of the script's flicker.
test "a time that's just out of range is refused in a run that would use it" with scenarios {
  (book, turns, options, message) = each(
    (three_pages(), flip_onward, "--settle 3", "--settle must be 4"),
    (three_pages(), flip_back, "--settle 4 --release 3", "--release must be 4"),
    (hungry_tortoise(), "0 turn 1\n500 touch 1 1 3 English", "--pause 65536", "--pause must be 0"),
    (hungry_tortoise(), "0 turn 1", "--keep 65536", "--keep must be 0"),
  )
  with_book(book, turns, () => {
    expect_refusal("{play} {options}", 2, "{message} to 65535 (see --help)")
  })
}

test "a place is kept for 3,000 ms, unless that's set" with scenarios {
  (option, ms) = each(("", 3000), ("--keep 4", 4), ("--keep 65535", 65_535))
  (late, rest) = each((0, "defghij"), (1, "abcdefghij"))
  with_book(small_book_files(), "0 turn 1\n4 close\n{4 + ms + late} turn 1", () => {
    expect run_command("{play} --settle 4 --release 4 {option}").exit_code == 0
    expect read_file_bytes("out.wav")
      == after_silence(3, concat(["abcd", List.filled(ms + late, u8(128)), rest]))
  })
}

test "the pause is 500 ms, unless it's set" with scenarios {
  (option, ms) = each(("", 500), ("--pause 0", 0), ("--pause 65535", 65_535))
  with_book(small_book_files(), "0 turn 2\n400 touch 2 1 1 Yoruba", () => {
    expect run_command("{play} {option}").exit_code == 0
    expect read_file_bytes("out.wav")
      == after_silence(399, concat(["mNO", List.filled(ms, u8(128)), "mno"]))
  })
}

test "ignored touches are reported before the memory, if the run succeeds" with scenarios {
  with_book(small_book_files(), "0 touch 4 1 1 English\n0 turn 2\n12000 touch 1 2 1 Yoruba", () => {
    outcome = run_command(play)
    expect outcome.exit_code == 0
    expect outcome.stderr == """
      Ignored the touch at 0 ms, as page 4 wasn't open.
      Ignored the touch at 12000 ms, as page 1 wasn't open.
      The book needs 31 bytes of sound and 176 of cues, and 208 bytes of working memory.

      """
    expect run_command("story turns --sound nowhere/out.wav")
      == refusal(3, "nowhere/out.wav: no such file or folder")
  })
}

test "a page goes quiet once it has been gone for 50 ms, and not before" with scenarios {
  with_book(small_book_files(), "0 turn 4\n410 close\n459 turn 4\n500 close", () => {
    story = List.filled(200, u8('s'))
    write_file("story/xyz", wav_file(one_per_ms, story))
    expect run_command(play).exit_code == 0
    expect read_file_bytes("out.wav") == after_silence(399, story[..150])
  })
}

test "a mistake says where it is, and nothing is written" with scenarios {
  with_book(small_book_files(), "0 turn 1\n5 turn 9", () => {
    expect run_command(play) == refusal(1, "turns:2: expected a page from 1 to 4")
    write_file("turns", [0xff, 0xfe])
    expect run_command(play) == refusal(1, "turns isn't UTF-8 text")
    write_file("story/mno", "noise")
    expect run_command(play) == refusal(1, "story/book.txt:17: mno isn't a WAV file")
    remove_file("story/mno")
    expect run_command(play) == refusal(2, "story/mno: no such file or folder")
    write_file("story/book.txt", small_book_text.replace("mno", "../turns"))
    expect run_command(play)
      == refusal(1, "story/book.txt: the path ../turns leaves the book's folder")
    expect read_file_bytes("out.wav") is none
  })
}

test "the sound never replaces an input" with scenarios {
  with_book(
    small_book_files(),
    flip_and_switch,
    () => for input in ["turns", "story/book.txt", "story/XY"] {
      before = read_file_bytes(input)
      expect run_command("story turns --sound ./{input}")
        == refusal(2, "--sound would overwrite ./{input}, which is an input")
      expect read_file_bytes(input) == before
    },
  )
}

test "no timeline is printed if the sound can't be saved" with scenarios {
  with_book(small_book_files(), flip_and_switch, () => {
    expect run_command("story turns --sound nowhere/out.wav")
      == refusal(3, "nowhere/out.wav: no such file or folder")
  })
}

test "whatever fails, the sound file is the old one or the new one" with scenarios {
  with_book(small_book_files(), flip_and_switch, () => {
    write_file("out.wav", "an earlier run")
    check_all_or_nothing(play)
  })
}

test "two runs at once act as if one ran after the other" with scenarios {
  with_book(small_book_files(), flip_and_switch, () => {
    write_file("other", "0 turn 4")
    check_concurrent(play, "story other --sound out.wav")
  })
}

// The books below are at 8000 Hz. Each sample is one letter, over and over.
const eight_per_ms = wav.Format { rate: 8000, channels: 1, depth: 1 }

// Takes a letter and a length in milliseconds for each stretch of sound, where a dot is silence.
fn tones(stretches: [(u8, Int)]) -> List<u8> {
  var sound = List<u8>()
  for (tone, ms) in stretches {
    sound.grow_by(8 * ms, if tone == '.' { 128 } else { tone })
  }

  wav_file(eight_per_ms, sound)
}

// Takes the length in milliseconds of each sample, which are named A, B and so on after their
// tones.
fn book_of_tones(text: Str, lengths: [Int]) -> BookFiles {
  var samples = List<(Text, List<u8>)>()
  for index, ms in lengths {
    tone = "ABCDEF".bytes[index]
    samples.push(("{Char(tone)}", tones([(tone, ms)])))
  }

  BookFiles { text, samples }
}

// Takes the timeline's rows with a | for each tab.
fn expect_outputs(options: Str, rows: [Text], sound: [(u8, Int)]) {
  var timeline = "on_ms|off_ms|on_frame|off_frame|page|sentence|word|language|text\n"
  for row in rows { timeline.add("{row}\n") }

  outcome = run_command("{play} {options}")
  expect outcome.exit_code == 0
  expect outcome.stdout == timeline.replace("|", "\t")
  expect read_file_bytes("out.wav") == tones(sound)
}

test "dialogue's quotes are doubled, inside quotes" with scenarios {
  story = """
    languages English Yoruba
    page 1
    sentence
    sample English A
    0 10 "I
    10 20 am
    20 30 hungry,"
    30 40 said
    40 50 Tortoise.
    sample Yoruba C
    0 10 Ebi
    10 20 ń
    20 30 pa
    """
  rows: List<Text> = [
    `399|409|3192|3272|1|1|1|English|"""I"`,
    `409|419|3272|3352|1|1|2|English|am`,
    `419|429|3352|3432|1|1|3|English|"hungry,"""`,
    `429|439|3432|3512|1|1|4|English|said`,
    `439|449|3512|3592|1|1|5|English|Tortoise.`,
  ]
  with_book(book_of_tones(story, [64, 64, 32]), "0 turn 1", () => expect_outputs("", rows, [
    ('.', 399),
    ('A', 64),
  ]))
}

test "a language's name is quoted too, and other marks are left alone" with scenarios {
  story = """
    languages English "Yoruba"
    page 1
    sentence
    sample English A
    0 10 “Don't,”
    10 20 'no'
    20 30 "
    sample "Yoruba" C
    0 10 "Rárá!"
    10 20 ni "Ìjàpá" wí
    """
  rows: List<Text> = [
    `399|409|3192|3272|1|1|1|English|“Don't,”`,
    `409|419|3272|3352|1|1|2|English|'no'`,
    `419|424|3352|3392|1|1|3|English|""""`,
    `424|434|3392|3472|1|1|1|"""Yoruba"""|"""Rárá!"""`,
    `434|444|3472|3552|1|1|2|"""Yoruba"""|"ni ""Ìjàpá"" wí"`,
  ]
  with_book(book_of_tones(story, [64, 64, 32]), "0 turn 1\n424 language \"Yoruba\"", () => {
    expect_outputs("", rows, [('.', 399), ('A', 25), ('C', 32)])
  })
}

const three_pages_text = """
  languages English Yoruba
  page 1
    sentence
      sample English A
        0 16 This
        20 36 is
        40 56 Tortoise.
      sample Yoruba B
        0 26 Ìjàpá
        30 56 nìyí.
  page 2
    sentence
      sample English C
        0 16 He
        16 32 ate.
      sample Yoruba D
        0 16 Ó
        16 32 jẹun.
  page 3
    sentence
      sample English E
        0 16 He
        16 32 slept.
      sample Yoruba F
        0 16 Ó
        16 32 sùn.
  """

fn three_pages() -> BookFiles { book_of_tones(three_pages_text, [64, 64, 32, 32, 32, 32]) }

// In each of these, page 2 only ever shows in a flicker's swings.
const flip_onward = "0 turn 1\n100 turn 2 flicker 20\n119 turn 3"
const flip_back = "0 turn 1\n10 turn 2 flicker 20\n29 turn 1"

const first_page_rows: List<Text> = [
  "3|19|24|152|1|1|1|English|This",
  "23|39|184|312|1|1|2|English|is",
  "43|59|344|472|1|1|3|English|Tortoise.",
]

test "with the shortest waits, a flicker doesn't get a page read" with scenarios {
  rows = first_page_rows
    + ["122|138|976|1104|3|1|1|English|He", "138|154|1104|1232|3|1|2|English|slept."]
  with_book(three_pages(), flip_onward, () => {
    expect_outputs("--settle 4 --release 4", rows, [('.', 3), ('A', 64), ('.', 55), ('E', 32)])
  })
}

test "with the shortest waits, a flicker doesn't stop a page" with scenarios {
  with_book(three_pages(), flip_back, () => {
    expect_outputs("--settle 4 --release 4", first_page_rows, [('.', 3), ('A', 64)])
  })
}

test "a switch wakes a finished page that's in its release time" with scenarios {
  rows: List<Text> = [
    "399|415|3192|3320|1|1|1|English|This",
    "419|435|3352|3480|1|1|2|English|is",
    "439|455|3512|3640|1|1|3|English|Tortoise.",
    "1010|1036|8080|8288|1|1|1|Yoruba|Ìjàpá",
    "1040|1049|8320|8392|1|1|2|Yoruba|nìyí.",
    "1399|1415|11192|11320|2|1|1|Yoruba|Ó",
    "1415|1431|11320|11448|2|1|2|Yoruba|jẹun.",
  ]
  with_book(three_pages(), "0 turn 1\n1000 turn 2\n1010 language Yoruba", () => {
    expect_outputs("", rows, [('.', 399), ('A', 64), ('.', 547), ('B', 39), ('.', 350), ('D', 32)])
  })
}

test "a long sentence has a row for each word, and nothing else" with scenarios {
  var story = "languages English Yoruba\npage 1\nsentence\nsample English A\n", rows = List<Text>()
  for word in 1..=45 {
    story.add("{word - 1} {word} w{word}\n")
    (on, off) = (398 + word, 399 + word)
    rows.push("{on}|{off}|{8 * on}|{8 * off}|1|1|{word}|English|w{word}")
  }

  story.add("sample Yoruba C\n0 10 Ìjàpá\n")
  with_book(book_of_tones(story, [64, 64, 32]), "0 turn 1", () => expect_outputs("", rows, [
    ('.', 399),
    ('A', 64),
  ]))
}

const hungry_tortoise_text = """
  languages English Yoruba
  page 1
    sentence
      sample English A
        20 80 This
        100 160 is
        180 300 Tortoise.
      sample Yoruba B
        20 120 Ìjàpá
        140 240 nìyí.
    sentence
      sample English C
        0 60 He
        80 140 is
        160 300 hungry.
      sample Yoruba D
        20 100 Ebi
        120 160 ń
        180 240 pa
        250 300 á.
  page 2
    sentence
      sample English E
        20 100 Buy
        120 240 yams.
      sample Yoruba F
        20 80 Ra
        100 200 iṣu.
  page 3
  """

fn hungry_tortoise() -> BookFiles {
  book_of_tones(hungry_tortoise_text, [352, 256, 352, 352, 256, 224])
}

test "a word that a touch cuts is read again, after the touched word and the pause" with scenarios {
  turns: List<Text> = ["0 turn 1", "529 touch 1 2 1 Yoruba"]
  rows: List<Text> = [
    "419|479|3352|3832|1|1|1|English|This",
    "499|529|3992|4232|1|1|2|English|is",
    "529|609|4232|4872|1|2|1|Yoruba|Ebi",
    "1109|1169|8872|9352|1|1|2|English|is",
    "1189|1309|9512|10472|1|1|3|English|Tortoise.",
    "1361|1421|10888|11368|1|2|1|English|He",
    "1441|1501|11528|12008|1|2|2|English|is",
    "1521|1661|12168|13288|1|2|3|English|hungry.",
  ]
  with_book(hungry_tortoise(), turns.join("\n"), () => {
    expect_outputs("", rows, [
      ('.', 399),
      ('A', 130),
      ('D', 80),
      ('.', 500),
      ('A', 252),
      ('C', 352),
    ])
  })
}

test "a touch can cut into a touched word or its pause, and a gap between words isn't repeated"
    with scenarios {
  turns: List<Text> = [
    "0 turn 1",
    "489 touch 1 2 3 English",
    "549 touch 1 2 3 English",
    "739 touch 1 1 1 English",
    "739 touch 1 1 2 Yoruba",
  ]
  rows: List<Text> = [
    "419|479|3352|3832|1|1|1|English|This",
    "489|549|3912|4392|1|2|3|English|hungry.",
    "549|689|4392|5512|1|2|3|English|hungry.",
    "739|839|5912|6712|1|1|2|Yoruba|nìyí.",
    "949|1009|7592|8072|1|1|2|English|is",
    "1029|1149|8232|9192|1|1|3|English|Tortoise.",
    "1201|1261|9608|10088|1|2|1|English|He",
    "1281|1341|10248|10728|1|2|2|English|is",
    "1361|1501|10888|12008|1|2|3|English|hungry.",
  ]
  with_book(hungry_tortoise(), turns.join("\n"), () => {
    expect_outputs("--pause 100", rows, [
      ('.', 399),
      ('A', 90),
      ('C', 200),
      ('.', 50),
      ('B', 100),
      ('.', 100),
      ('A', 262),
      ('C', 352),
    ])
  })
}

test "a switch ends a touched word or its pause, but acts before a touch at the same time"
    with scenarios {
  turns: List<Text> = [
    "0 turn 1",
    "449 touch 1 2 3 English",
    "499 language Yoruba",
    "755 touch 1 2 1 English",
    "900 language English",
    "1300 language Yoruba",
    "1300 touch 1 1 1 English",
  ]
  rows: List<Text> = [
    "419|449|3352|3592|1|1|1|English|This",
    "449|499|3592|3992|1|2|3|English|hungry.",
    "519|619|4152|4952|1|1|1|Yoruba|Ìjàpá",
    "639|739|5112|5912|1|1|2|Yoruba|nìyí.",
    "755|815|6040|6520|1|2|1|English|He",
    "920|980|7360|7840|1|1|1|English|This",
    "1000|1060|8000|8480|1|1|2|English|is",
    "1080|1200|8640|9600|1|1|3|English|Tortoise.",
    "1252|1300|10016|10400|1|2|1|English|He",
    "1300|1360|10400|10880|1|1|1|English|This",
    "1880|1960|15040|15680|1|2|1|Yoruba|Ebi",
    "1980|2020|15840|16160|1|2|2|Yoruba|ń",
    "2040|2100|16320|16800|1|2|3|Yoruba|pa",
    "2110|2160|16880|17280|1|2|4|Yoruba|á.",
  ]
  with_book(hungry_tortoise(), turns.join("\n"), () => {
    expect_outputs("", rows, [
      ('.', 399),
      ('A', 50),
      ('C', 50),
      ('B', 256),
      ('C', 60),
      ('.', 85),
      ('A', 352),
      ('C', 48),
      ('A', 60),
      ('.', 500),
      ('D', 352),
    ])
  })
}

test "a touch counts from the millisecond in which its page settles" with scenarios {
  turns: List<Text> = [
    "0 turn 1",
    "100 touch 1 1 1 English",
    "200 turn 2",
    "598 touch 2 1 1 English",
    "599 touch 2 1 2 Yoruba",
    "650 touch 1 1 1 English",
  ]
  rows: List<Text> = [
    "599|699|4792|5592|2|1|2|Yoruba|iṣu.",
    "819|899|6552|7192|2|1|1|English|Buy",
    "919|1039|7352|8312|2|1|2|English|yams.",
  ]
  with_book(hungry_tortoise(), turns.join("\n"), () => {
    expect_outputs("--pause 100", rows, [('.', 599), ('F', 100), ('.', 100), ('E', 256)])
    expect run_command("{play} --pause 100").stderr.lines()[..3] == [
      "Ignored the touch at 100 ms, as page 1 wasn't open.",
      "Ignored the touch at 598 ms, as page 2 wasn't open.",
      "Ignored the touch at 650 ms, as page 1 wasn't open.",
    ]
  })
}

test "a touched word lasts through a flicker, but is cut off when its page is dropped"
    with scenarios {
  turns: List<Text> = [
    "0 turn 1",
    "500 touch 1 2 3 English",
    "520 turn 2 flicker 20",
    "540 turn 1",
    "700 close",
    "720 touch 1 1 3 English",
    "800 turn 1",
  ]
  rows: List<Text> = [
    "419|479|3352|3832|1|1|1|English|This",
    "499|500|3992|4000|1|1|2|English|is",
    "500|640|4000|5120|1|2|3|English|hungry.",
    "720|749|5760|5992|1|1|3|English|Tortoise.",
    "1199|1259|9592|10072|1|1|2|English|is",
    "1279|1399|10232|11192|1|1|3|English|Tortoise.",
    "1451|1511|11608|12088|1|2|1|English|He",
    "1531|1591|12248|12728|1|2|2|English|is",
    "1611|1751|12888|14008|1|2|3|English|hungry.",
  ]
  with_book(hungry_tortoise(), turns.join("\n"), () => {
    expect_outputs("", rows, [
      ('.', 399),
      ('A', 101),
      ('C', 140),
      ('.', 80),
      ('A', 29),
      ('.', 450),
      ('A', 252),
      ('C', 352),
    ])
  })
}

test "a word can be touched after the page's end, and with no pause" with scenarios {
  turns: List<Text> = [
    "0 turn 2",
    "1000 touch 2 1 2 English",
    "1120 touch 2 1 2 English",
    "1400 language Yoruba",
    "1450 touch 2 1 1 English",
  ]
  rows: List<Text> = [
    "419|499|3352|3992|2|1|1|English|Buy",
    "519|639|4152|5112|2|1|2|English|yams.",
    "1000|1120|8000|8960|2|1|2|English|yams.",
    "1120|1240|8960|9920|2|1|2|English|yams.",
    "1420|1450|11360|11600|2|1|1|Yoruba|Ra",
    "1450|1530|11600|12240|2|1|1|English|Buy",
    "1530|1590|12240|12720|2|1|1|Yoruba|Ra",
    "1610|1710|12880|13680|2|1|2|Yoruba|iṣu.",
  ]
  with_book(hungry_tortoise(), turns.join("\n"), () => {
    expect_outputs("--pause 0", rows, [
      ('.', 399),
      ('E', 256),
      ('.', 345),
      ('E', 240),
      ('.', 160),
      ('F', 50),
      ('E', 80),
      ('F', 204),
    ])
  })
}

test "a touch on a word that only the other language has is a mistake" with scenarios {
  with_book(hungry_tortoise(), "0 turn 1\n500 touch 1 1 3 Yoruba", () => {
    expect run_command(play) == refusal(1, "turns:2: expected a word from 1 to 2 in Yoruba")
    expect read_file_bytes("out.wav") is none
  })
}

test "after a thumb over the sensor, the story carries on from the word that was cut"
    with scenarios {
  turns: List<Text> = ["0 turn 1", "800 sensor 1 off", "860 sensor 1 on"]
  rows: List<Text> = [
    "419|479|3352|3832|1|1|1|English|This",
    "499|559|3992|4472|1|1|2|English|is",
    "579|699|4632|5592|1|1|3|English|Tortoise.",
    "751|811|6008|6488|1|2|1|English|He",
    "831|849|6648|6792|1|2|2|English|is",
    "1259|1319|10072|10552|1|2|2|English|is",
    "1339|1479|10712|11832|1|2|3|English|hungry.",
  ]
  with_book(hungry_tortoise(), turns.join("\n"), () => {
    expect_outputs("", rows, [('.', 399), ('A', 352), ('C', 98), ('.', 410), ('C', 272)])
  })
}

test "after a peek at the next page, the story carries on from the gap that it was in"
    with scenarios {
  turns: List<Text> = [
    "0 language Yoruba",
    "0 turn 1",
    "460 turn 2 flicker 20",
    "560 turn 1 flicker 20",
  ]
  rows: List<Text> = [
    "419|519|3352|4152|1|1|1|Yoruba|Ìjàpá",
    "989|1089|7912|8712|1|1|2|Yoruba|nìyí.",
    "1125|1205|9000|9640|1|2|1|Yoruba|Ebi",
    "1225|1265|9800|10120|1|2|2|Yoruba|ń",
    "1285|1345|10280|10760|1|2|3|Yoruba|pa",
    "1355|1405|10840|11240|1|2|4|Yoruba|á.",
  ]
  with_book(hungry_tortoise(), turns.join("\n"), () => {
    expect_outputs("", rows, [('.', 399), ('B', 128), ('.', 450), ('B', 128), ('D', 352)])
  })
}

test "a place is forgotten once another page settles, even if it's just a picture" with scenarios {
  turns: List<Text> = ["0 turn 1", "600 turn 3", "1000 turn 1", "1500 turn 2"]
  rows: List<Text> = [
    "419|479|3352|3832|1|1|1|English|This",
    "499|559|3992|4472|1|1|2|English|is",
    "579|649|4632|5192|1|1|3|English|Tortoise.",
    "1419|1479|11352|11832|1|1|1|English|This",
    "1499|1549|11992|12392|1|1|2|English|is",
    "1919|1999|15352|15992|2|1|1|English|Buy",
    "2019|2139|16152|17112|2|1|2|English|yams.",
  ]
  with_book(hungry_tortoise(), turns.join("\n"), () => {
    expect_outputs("", rows, [
      ('.', 399),
      ('A', 250),
      ('.', 750),
      ('A', 150),
      ('.', 350),
      ('E', 256),
    ])
  })
}

test "a place is kept for 3,000 ms after the drop, and not for 3,001" with scenarios {
  turns: List<Text> = ["0 turn 1", "500 close", "3150 turn 1", "3700 close", "6351 turn 1"]
  rows: List<Text> = [
    "419|479|3352|3832|1|1|1|English|This",
    "499|549|3992|4392|1|1|2|English|is",
    "3549|3609|28392|28872|1|1|2|English|is",
    "3629|3749|29032|29992|1|1|3|English|Tortoise.",
    "6770|6830|54160|54640|1|1|1|English|This",
    "6850|6910|54800|55280|1|1|2|English|is",
    "6930|7050|55440|56400|1|1|3|English|Tortoise.",
    "7102|7162|56816|57296|1|2|1|English|He",
    "7182|7242|57456|57936|1|2|2|English|is",
    "7262|7402|58096|59216|1|2|3|English|hungry.",
  ]
  with_book(hungry_tortoise(), turns.join("\n"), () => {
    expect_outputs("", rows, [
      ('.', 399),
      ('A', 150),
      ('.', 3000),
      ('A', 200),
      ('.', 3001),
      ('A', 352),
      ('C', 352),
    ])
  })
}

test "a page that had ended is only read again if she comes back too late" with scenarios {
  turns: List<Text> = ["0 turn 2", "700 close", "800 turn 2", "1300 close", "1500 turn 2"]
  rows: List<Text> = [
    "419|499|3352|3992|2|1|1|English|Buy",
    "519|639|4152|5112|2|1|2|English|yams.",
    "1919|1999|15352|15992|2|1|1|English|Buy",
    "2019|2139|16152|17112|2|1|2|English|yams.",
  ]
  with_book(hungry_tortoise(), turns.join("\n"), () => {
    expect_outputs("--keep 500", rows, [('.', 399), ('E', 256), ('.', 1244), ('E', 256)])
  })
}

test "a drop cuts off a touched word for good, and each drop keeps the story's place"
    with scenarios {
  turns: List<Text> = [
    "0 turn 1",
    "600 touch 1 2 3 English",
    "620 close",
    "700 touch 1 1 1 English",
    "720 turn 1",
    "1330 close",
    "1400 turn 1",
  ]
  rows: List<Text> = [
    "419|479|3352|3832|1|1|1|English|This",
    "499|559|3992|4472|1|1|2|English|is",
    "579|600|4632|4800|1|1|3|English|Tortoise.",
    "600|669|4800|5352|1|2|3|English|hungry.",
    "1119|1239|8952|9912|1|1|3|English|Tortoise.",
    "1291|1351|10328|10808|1|2|1|English|He",
    "1371|1379|10968|11032|1|2|2|English|is",
    "1799|1859|14392|14872|1|2|2|English|is",
    "1879|2019|15032|16152|1|2|3|English|hungry.",
  ]
  with_book(hungry_tortoise(), turns.join("\n"), () => {
    expect_outputs("", rows, [
      ('.', 399),
      ('A', 201),
      ('C', 69),
      ('.', 450),
      ('A', 172),
      ('C', 88),
      ('.', 420),
      ('C', 272),
    ])
    expect run_command(play).stderr.lines()[0]
      == "Ignored the touch at 700 ms, as page 1 wasn't open."
  })
}

test "with --keep 0, a page that's dropped is read from its top" with scenarios {
  turns: List<Text> = ["0 turn 2", "500 sensor 2 off", "560 sensor 2 on"]
  rows: List<Text> = [
    "419|499|3352|3992|2|1|1|English|Buy",
    "519|549|4152|4392|2|1|2|English|yams.",
    "979|1059|7832|8472|2|1|1|English|Buy",
    "1079|1199|8632|9592|2|1|2|English|yams.",
  ]
  with_book(hungry_tortoise(), turns.join("\n"), () => {
    expect_outputs("--keep 0", rows, [('.', 399), ('E', 150), ('.', 410), ('E', 256)])
  })
}

const first_sentence = """
  languages English Yoruba
  page 1
  sentence
  sample English A
  100 300 This
  350 600 is
  sample Yoruba B
  50 500 Ìjàpá

  """

const second_sentence = """
  sentence
  sample English C
  40 480 Tortoise.
  sample Yoruba D
  60 300 Ebi
  340 650 ń
  """

const first_sentence_rows: List<Text> = [
  "499|699|3992|5592|1|1|1|English|This",
  "749|999|5992|7992|1|1|2|English|is",
]

fn one_sentence() -> BookFiles { book_of_tones(first_sentence, [640, 576]) }

fn two_sentences() -> BookFiles {
  book_of_tones(first_sentence + second_sentence, [640, 576, 512, 704])
}

// The book also has a folder called takes, with another A in it, and there's a spare B outside it.
fn with_takes(book: BookFiles, scene: fn()) {
  with_book(book, "0 turn 1", () => {
    write_file("story/takes/A", tones([('T', 640)]))
    write_file("spare", tones([('B', 576)]))
    scene()
  })
}

test "a sample's path can have .. in it" with scenarios {
  with_takes(one_sentence().replace("English A", "English takes/../takes/A"), () => {
    expect_outputs("", first_sentence_rows, [('.', 399), ('T', 640)])
  })
}

test "a refrain's sound is counted once, though it's named with and without .." with scenarios {
  book = two_sentences()
    .replace("English A", "English takes/A")
    .replace("C\n40 480 Tortoise.", "takes/../takes/A\n100 300 This\n350 600 is")
  rows = first_sentence_rows
    + ["1139|1339|9112|10712|1|2|1|English|This", "1389|1639|11112|13112|1|2|2|English|is"]
  with_takes(book, () => {
    expect_outputs("", rows, [('.', 399), ('T', 1280)])
    expect run_command(play).stderr.starts_with("The book needs 15,360 bytes of sound")
  })
}

test "a path that leaves the book's folder is a mistake, even if it comes back" with scenarios {
  path = each("../story/B", "takes/../../spare")
  with_takes(one_sentence().replace("Yoruba B", "Yoruba {path}"), () => {
    expect run_command(play)
      == refusal(1, "story/book.txt: the path {path} leaves the book's folder")
    expect read_file_bytes("out.wav") is none
  })
}

test "the sound never replaces a sample whose path has .. in it" with scenarios {
  with_takes(one_sentence().replace("Yoruba B", "Yoruba takes/../B"), () => {
    expect run_command("story turns --sound story/B")
      == refusal(2, "--sound would overwrite story/B, which is an input")
    expect read_file_bytes("story/B") == tones([('B', 576)])
  })
}

test "after a switch while she's away, a page that had ended reads its last sentence"
    with scenarios {
  turns = "0 turn 1\n2000 close\n2500 language Yoruba\n3000 turn 1"
  rows = first_sentence_rows + [
    "1079|1519|8632|12152|1|2|1|English|Tortoise.",
    "3459|3699|27672|29592|1|2|1|Yoruba|Ebi",
    "3739|4049|29912|32392|1|2|2|Yoruba|ń",
  ]
  with_book(two_sentences(), turns, () => {
    expect_outputs("", rows, [('.', 399), ('A', 640), ('C', 512), ('.', 1848), ('D', 704)])
  })
}

test "after a switch there and back while she's away, her sentence starts again" with scenarios {
  turns = "0 turn 1\n800 close\n1200 language Yoruba\n1300 language English\n2000 turn 1"
  rows: List<Text> = [
    "499|699|3992|5592|1|1|1|English|This",
    "749|849|5992|6792|1|1|2|English|is",
    "2499|2699|19992|21592|1|1|1|English|This",
    "2749|2999|21992|23992|1|1|2|English|is",
    "3079|3519|24632|28152|1|2|1|English|Tortoise.",
  ]
  with_book(two_sentences(), turns, () => {
    expect_outputs("", rows, [('.', 399), ('A', 450), ('.', 1550), ('A', 640), ('C', 512)])
  })
}

test "a word is the rest of its line, even with a # in it" with scenarios {
  book = one_sentence().replace("This", "Room #1").replace("600 is", "600 is # note")
  rows: List<Text> = [
    "499|699|3992|5592|1|1|1|English|Room #1",
    "749|999|5992|7992|1|1|2|English|is # note",
  ]
  with_book(book, "0 turn 1", () => expect_outputs("", rows, [('.', 399), ('A', 640)]))
}

test "a sample is as long as its header says, and is refused if its file is shorter"
    with scenarios {
  whole = tones([('A', 640)])
  with_book(one_sentence(), "0 turn 1", () => {
    write_file("story/A", concat([whole, "AAAAAAAA"]))
    expect_outputs("", first_sentence_rows, [('.', 399), ('A', 640)])
    write_file("story/A", whole[..whole.size - 1])
    expect run_command(play) == refusal(1, "story/book.txt:4: A is cut short")
  })
}
