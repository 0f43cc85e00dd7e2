// Runs the real main on a simulated machine. The tests that do so are in runs/, by subject.
import server/scenarios { CommandResult, main_host, read_file_bytes, run_command, write_file }
import ./runs/sample_books { BookFiles, tones }

pub const play = "story turns --sound out.wav"

// Runs a scene on a machine that has the book in story/, and the script in turns.
pub fn with_book(book: BookFiles, turns: Str, scene: fn()) {
  files: List<(Str, [u8])> = [("story/book.txt", book.text), ("turns", turns)]
  scenarios.run(main, autostart: false, files: files, () => {
    for (name, contents) in book.samples { write_file("story/{name}", contents) }
    scene()
  })
}

// Plays a book of tones. Takes the timeline's rows with a | for each tab.
pub fn expect_outputs(options: Str, rows: [Text], sound: [(u8, Int)]) {
  var timeline = "on_ms|off_ms|on_frame|off_frame|page|sentence|word|language|text\n"
  for row in rows { timeline.add("{row}\n") }

  outcome = run_command("{play} {options}")
  expect outcome.exit_code == 0
  expect outcome.stdout == timeline.replace("|", "\t")
  expect read_file_bytes("out.wav") == tones(sound)
}

// Expects the run to print nothing but its message, and to make or change no file.
pub fn expect_refusal(command: Str, exit_code: Int, message: Str) {
  before = all_files()
  expect run_command(command) == CommandResult { exit_code, stderr: "talking-book: {message}\n" }
  expect all_files() == before
}

fn all_files() -> Map<Text, List<u8>> {
  var files = Map<Text, List<u8>>()
  main_host().edit_disk(disk => files = disk.files)
  files
}
