// What the command line can say. The comments in Options are what --help prints.
import cli
import ./sensors { Timing, min_wait_ms }

// Every time has to fit in 16 bits. They're Ints, since for a u16, cli would tell the user that a
// wait can be 0.
const min_delay_ms = 0
const max_ms = 65_535

type Wait = Int where min_wait_ms <= it <= max_ms
type Delay = Int where min_delay_ms <= it <= max_ms

// Plays a bilingual sound book as a child turns its pages, and prints a timeline of lit words.
pub data Options {
  folder: cli.File,       // a folder with book.txt and its samples
  script_file: cli.File,  // the page turns, language switches and touches
  sound: cli.File,        // the WAV file to write
  settle: Wait = 400,     // how long a page has to lie still before it's read
  release: Wait = 50,     // how long a page has to be gone before it goes quiet
  pause: Delay = 500,     // how long the story waits after a touched word
  keep: Delay = 3000,     // how long a page's place is kept once it goes quiet
}

Options is cli.Cli {
  folder as "BOOK",
  script_file as "SCRIPT",
  sound as "--sound FILE",
  settle as "--settle MS",
  release as "--release MS",
  pause as "--pause MS",
  keep as "--keep MS"
}

pub fn read() -> Options fails cli.Error {
  cli.read<Options>("talking-book") catch problem { fail with_range(problem) }
}

// By itself, cli leaves out the range of a time if the value is huge or isn't a whole number.
fn with_range(problem: cli.Error) -> cli.Error {
  if problem.reason is not :invalid | :bad_number { return problem }
  min_ms = match problem.name.unquoted() {
    "--settle" | "--release" => min_wait_ms
    "--pause" | "--keep" => min_delay_ms
    else => return problem
  }

  cli.invalid("talking-book", "{problem.name} must be {min_ms} to {max_ms}")
}

pub fn Options.book_path(self) -> Path { "{@folder.path()}/book.txt" }

pub fn Options.timing(self) -> Timing {
  Timing { settle_ms: u16(@settle), release_ms: u16(@release), keep_ms: u16(@keep) }
}
