// talking-book BOOK SCRIPT --sound FILE
//
// Reads the editor's files, runs the simulation and writes what it played.
import bytes
import cli
import io
import system
import ./book { Book }
import ./command_line { Options }
import ./cues { Tables }
import ./device { Device }
import ./lines { Mistake }
import ./manuscript
import ./output
import ./samples
import ./script
import ./sensors
import ./session { Session }
import ./simulation { Performance, is_whole_run }

// A case holds the message for the user, unless printing one would damage an input.
type Failure = mistake(Text) | bad_path(Text) | write_failed(Text) | messages_go_to_input

// A file that the run has read. If it's moved, `stat` still says which file it is.
type Input { path: Path, stat: io.Stat? }

// A run's own files, apart from the sound. The two streams are slow to look up for every sample.
type Files { output: io.Stat?, error: io.Stat?, inputs: List<Input> = [] }

fn mistake_in(file: Str, mistake: Mistake) -> Failure {
  :mistake("{file}:{mistake.line_number}: {mistake.message}")
}

fn is_same(first: io.Stat?, second: io.Stat?) -> Bool {
  first is some(one) and second is some(other) and one.is_same_file(other)
}

// Returns none for a terminal, a pipe or /dev/null, which are safe to share. A bad path is reported
// when it's read or saved, and a system needn't have /dev/stdout or /dev/stderr.
fn regular_file(path: Path) -> io.Stat? {
  claim never uses files except [io.stat]

  stat = try (io.stat(path) catch _ { none })
  if stat.kind is :file { stat } else { none }
}

fn standard_output() -> io.Stat? { regular_file("/dev/stdout") }
fn standard_error() -> io.Stat? { regular_file("/dev/stderr") }
fn is_standard_output(path: Path) -> Bool { is_same(regular_file(path), standard_output()) }
fn is_standard_error(path: Path) -> Bool { is_same(regular_file(path), standard_error()) }

// A run can fail before it reaches an input, so this looks ahead at all of them.
fn is_standard_error_an_input(options: Options) -> Bool {
  claim never uses files except [files.read]

  error = standard_error() else return false

  // The script is first, as even a look at a book.txt that links to elsewhere prints a message.
  if is_same(regular_file(options.script_file.path()), error) { return true }

  // A pipe can only be read once, so that's left for the run, as is reporting a failure.
  book_file = regular_file(options.book_path()) else return false
  if is_same(book_file, error) { return true }
  text = io.read(options.book_path()) catch _ { return false }
  manuscript.sample_names(text.utf8_lossy()).any(sample => {
    is_same(regular_file(samples.find(options.folder.path(), sample)), error) catch _ { false }
  })
}

fn overwrite_refusal(options: Options) -> Failure {
  :bad_path("--sound would overwrite {options.sound.text()}, which is an input")
}

// Every input is read here, so each is compared with the outputs, and listed for `check_sound`.
fn read_input(path: Path, options: Options, edit own: Files) -> List<u8> fails Failure {
  claim never uses files except [io.is_same_file, io.stat, io.read]
  claim before io.read(input, _) { input == path }
  claim before io.read(input, _) { io.is_same_file(input, options.sound.path()) returned false }
  claim before io.read(input, _) {
    any io.stat(asked) returned stat {
      asked == input and not is_same(stat, old own.output) and not is_same(stat, old own.error)
    }
  }

  claim own.output == old own.output and own.error == old own.error

  {
    stat = io.stat(path)
    if is_same(stat, own.error) { fail Failure.messages_go_to_input }
    if is_same(stat, own.output) {
      fail Failure.bad_path("the timeline would be written into one of the inputs")
    }

    if io.is_same_file(path, options.sound.path()) { fail overwrite_refusal(options) }
    own.inputs.push(Input { path, stat })
    io.read(path)
  } catch io.Error(e) {
    fail :bad_path("{e.unquoted()}")
  }
}

fn read_text(path: Path, name: Str, options: Options, edit own: Files) -> Text fails Failure {
  read_input(path, options, edit own).into_text() else fail :mistake("{name} isn't UTF-8 text")
}

fn read_book(options: Options, edit own: Files) -> Book fails Failure {
  claim before read_input(path, _, _) {
    path == options.book_path() or samples.find(options.folder.path(), _) returned path
  }

  folder = options.folder.path()
  name = "{options.folder.text().trim_suffix("/")}/book.txt"
  text = read_text(options.book_path(), name, options, edit own)
  manuscript.parse(text, sample => {
    path = samples.find(folder, sample) catch e {
      fail match e {
        samples.Problem(problem) => Failure.mistake("{name}: the path {sample} {problem.message}")
        io.Error(reason) => Failure.bad_path("{reason.unquoted()}")
      }
    }

    contents = read_input(path, options, edit own)
    real_name = io.real_path(path) catch e { fail Failure.bad_path("{e.unquoted()}") }
    manuscript.SampleFile { real_name, contents }
  }) catch Mistake(e) {
    fail mistake_in(name, e)
  }
}

fn read_script(options: Options, source: Book, edit own: Files) -> List<script.Event>
    fails Failure {
  name = options.script_file.text()
  text = read_text(options.script_file.path(), name, options, edit own)
  script.parse(text, source) catch e { fail mistake_in(name, e) }
}

// Refuses a --sound name that leads to one of the run's other files.
fn check_sound(options: Options, inputs: [Input]) fails Failure {
  claim never uses files except [is_standard_output, is_standard_error, io.stat, io.is_same_file]
  claim if succeeds { is_standard_output(options.sound.path()) returned false }
  claim if succeeds { is_standard_error(options.sound.path()) returned false }
  claim if succeeds {
    every input in inputs {
      io.is_same_file(input.path, options.sound.path()) returned false
    }
  }

  sound = options.sound.path()
  if is_standard_output(sound) {
    fail :bad_path("the timeline would be lost, as it goes to the --sound file")
  }

  if is_standard_error(sound) {
    fail :bad_path("the messages would be lost, as they go to the --sound file")
  }

  {
    existing = io.stat(sound)
    for input in inputs {
      if is_same(input.stat, existing) or io.is_same_file(input.path, sound) {
        fail overwrite_refusal(options)
      }
    }
  } catch io.Error(e) {
    fail :bad_path("{e.unquoted()}")
  }
}

fn write_outputs(sound: Path, source: Book, performance: Performance) {
  // The sound is only ever replaced whole, and the timeline waits until it has been.
  claim never uses files except [io.save_with]
  claim never uses Console except [io.with_stdout]
  claim before io.save_with(path, _, _) { path == sound }
  claim before io.with_stdout(_) { io.save_with returned _ }
  claim if succeeds { output.write_sound(source, performance, _) returned _ }
  claim io.save_with.calls.size <= 1 and output.write_sound.calls.size <= 1
  claim if succeeds { io.printed() == output.timeline_of(source, performance) }

  io.save_with(sound, add => { _ = output.write_sound(source, performance, add) })
  io.with_stdout(add => output.write_timeline(source, performance, add))
}

fn report_ignored(performance: Performance) {
  for touch in performance.ignored {
    page = touch.spot.place.page + 1
    io.print_error("Ignored the touch at {touch.at_ms} ms, as page {page} wasn't open.")
  }
}

fn report_memory(source: Book, tables: Tables, timing: sensors.Timing) {
  working = bytes.memory_size(Device(tables, timing, 0)) else panic("a Device is plain data")
  rom = "{source.sound.size.with_commas()} bytes of sound and {tables.byte_size().with_commas()} of cues"
  io.print_error("The book needs {rom}, and {working} bytes of working memory.")
}

spec fn session_of(options: Options, source: Book, events: [script.Event]) -> Session {
  timing = sensors.Timing {
    settle_ms: u16(options.settle),
    release_ms: u16(options.release),
    keep_ms: u16(options.keep),
  }

  Session { pages: source.pages, rate: source.format.rate, timing, pause_ms: options.pause, events }
}

fn run(options: Options) fails Failure {
  claim never uses files except [
    regular_file,
    check_sound,
    read_input,
    samples.find,
    io.real_path,
    write_outputs,
  ]
  claim never uses Console except [write_outputs]
  claim before read_input(_, reading_for, _) { reading_for == options }
  claim before read_input(_, _, known) {
    standard_output returned known.output and standard_error returned known.error
  }

  // Nothing is written until both inputs have been read, and then it's just what they call for.
  claim before write_outputs(sound, written, played) {
    sound == options.sound.path()
      and read_book(options, _) returned written
      and any read_script(given, _, _) returned listed {
        given == options and is_whole_run(session_of(options, written, listed), played)
      }
  }

  // Reading and playing can take any length of time, so only checks after them will do.
  claim before write_outputs(sound, _, _) {
    after simulation.run returned _ {
      is_standard_output(sound) returned false and is_standard_error(sound) returned false
    }
  }

  claim before write_outputs(_, _, _) {
    any read_script(_, _, known) returned _ {
      after simulation.run returned _ { check_sound(options, known.inputs) returned _ }
    }
  }

  claim if succeeds { write_outputs returned _ }
  claim write_outputs.calls.size <= 1

  var own = Files { output: standard_output(), error: standard_error() }
  check_sound(options, own.inputs)
  source = read_book(options, edit own)
  events = read_script(options, source, edit own)
  tables = Tables(source.pages)
  timing = options.timing()
  performance = simulation.run(tables, source.format, timing, options.pause, events) catch _ {
    fail :mistake("the narration lasts longer than a WAV file can")
  }

  check_sound(options, own.inputs)
  write_outputs(options.sound.path(), source, performance) catch e {
    fail :write_failed("{e.unquoted()}")
  }

  report_ignored(performance)
  report_memory(source, tables, timing)
}

// Prints the message on standard error, with any control characters escaped, and returns the code.
fn report_error(exit_code: u8, message: Str) -> u8 {
  io.report(exit_code, "talking-book: {system.unquoted_line(message)}")
}

fn main() -> u8 {
  claim never uses files except [is_standard_error_an_input, run]
  claim never uses Console except [cli.read, cli.report, run]
  claim run.calls.size <= 1

  // Only a wrong option is reported without asking where the message would go.
  claim never uses Stderr except [cli.read, cli.report, run, report_error]
  claim before run(given) { is_standard_error_an_input(given) returned false }
  claim before report_error(_, _) { is_standard_error_an_input returned false }

  options = command_line.read() catch e { return cli.report(e) }
  if is_standard_error_an_input(options) { return 2 }
  run(options) catch failure {
    return match failure {
      :mistake(message) => report_error(1, message)
      :bad_path(message) => report_error(2, message)
      :write_failed(message) => report_error(3, message)
      :messages_go_to_input => 2
    }
  }

  0
}
