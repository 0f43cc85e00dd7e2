// talking-book BOOK SCRIPT --sound FILE
//
// Reads the editor's files, runs the simulation and writes what it played.
import bytes
import cli
import io
import system
import ./book { Book }
import ./command_line { Options }
import ./cues { Tables }
import ./device { Device }
import ./failure { Failure }
import ./guard { Guard, Streams }
import ./lines { Mistake }
import ./manuscript
import ./output
import ./samples
import ./script
import ./sensors
import ./session { Session }
import ./simulation { Performance, is_whole_run }

fn mistake_in(file: Str, mistake: Mistake) -> Failure {
  :mistake("{file}:{mistake.line_number}: {mistake.message}")
}

fn read_text(path: Path, name: Str, edit guard: Guard) -> Text fails Failure {
  guard.read_input(path).into_text() else fail :mistake("{name} isn't UTF-8 text")
}

fn read_book(options: Options, edit guard: Guard) -> Book fails Failure {
  claim before Guard.read_input(_, path) {
    path == options.book_path() or samples.find(options.folder.path(), _) returned path
  }

  folder = options.folder.path()
  name = "{options.folder.text().trim_suffix("/")}/book.txt"
  text = read_text(options.book_path(), name, edit guard)
  manuscript.parse(text, sample => {
    path = samples.find(folder, sample) catch e {
      fail match e {
        samples.Problem(problem) => Failure.mistake("{name}: the path {sample} {problem.message}")
        io.Error(reason) => Failure.bad_path("{reason.unquoted()}")
      }
    }

    contents = guard.read_input(path)
    real_name = io.real_path(path) catch e { fail Failure.bad_path("{e.unquoted()}") }
    manuscript.SampleFile { real_name, contents }
  }) catch Mistake(e) {
    fail mistake_in(name, e)
  }
}

fn read_script(options: Options, source: Book, edit guard: Guard) -> List<script.Event>
    fails Failure {
  name = options.script_file.text()
  text = read_text(options.script_file.path(), name, edit guard)
  script.parse(text, source) catch e { fail mistake_in(name, e) }
}

fn write_outputs(sound: Path, source: Book, performance: Performance) {
  // The sound is only ever replaced whole, and the timeline waits until it has been.
  claim never uses files except [io.save_with]
  claim never uses Console except [io.with_stdout]
  claim before io.save_with(path, _, _) { path == sound }
  claim before io.with_stdout(_) { io.save_with returned _ }
  claim if succeeds { output.write_sound(source, performance, _) returned _ }
  claim io.save_with.calls.size <= 1 and output.write_sound.calls.size <= 1
  claim if succeeds { io.printed() == output.timeline_of(source, performance) }

  io.save_with(sound, add => { _ = output.write_sound(source, performance, add) })
  io.with_stdout(add => output.write_timeline(source, performance, add))
}

fn report_ignored(performance: Performance) {
  for touch in performance.ignored {
    page = touch.spot.place.page + 1
    io.print_error("Ignored the touch at {touch.at_ms} ms, as page {page} wasn't open.")
  }
}

fn report_memory(source: Book, tables: Tables, timing: sensors.Timing) {
  working = bytes.memory_size(Device(tables, timing, 0)) else panic("a Device is plain data")
  rom = "{source.sound.size.with_commas()} bytes of sound and {tables.byte_size().with_commas()} of cues"
  io.print_error("The book needs {rom}, and {working} bytes of working memory.")
}

spec fn session_of(options: Options, source: Book, events: [script.Event]) -> Session {
  timing = sensors.Timing {
    settle_ms: u16(options.settle),
    release_ms: u16(options.release),
    keep_ms: u16(options.keep),
  }

  Session { pages: source.pages, rate: source.format.rate, timing, pause_ms: options.pause, events }
}

fn run(options: Options, streams: Streams) fails Failure {
  claim never uses files except [
    Guard.new,
    Guard.read_input,
    Guard.check_sound,
    samples.find,
    io.real_path,
    write_outputs,
  ]
  claim never uses Console except [write_outputs]
  claim before Guard.read_input(guard, _) {
    guard.sound == options.sound and guard.streams == streams
  }

  // Nothing is written until both inputs have been read, and then it's just what they call for.
  claim before write_outputs(sound, written, played) {
    sound == options.sound.path()
      and read_book(options, _) returned written
      and any read_script(given, _, _) returned listed {
        given == options and is_whole_run(session_of(options, written, listed), played)
      }
  }

  // Reading and playing can take any length of time, so only checks after them will do.
  claim before write_outputs(_, _, _) {
    any read_script(_, _, guard) returned _ {
      guard.sound == options.sound
        and guard.streams == streams
        and after simulation.run returned _ { Guard.check_sound(guard) returned _ }
    }
  }

  claim if succeeds { write_outputs returned _ }
  claim write_outputs.calls.size <= 1

  var guard = Guard(options.sound, streams)
  source = read_book(options, edit guard)
  events = read_script(options, source, edit guard)
  tables = Tables(source.pages)
  timing = options.timing()
  performance = simulation.run(tables, source.format, timing, options.pause, events) catch _ {
    fail :mistake("the narration lasts longer than a WAV file can")
  }

  guard.check_sound()
  write_outputs(options.sound.path(), source, performance) catch e {
    fail :write_failed("{e.unquoted()}")
  }

  report_ignored(performance)
  report_memory(source, tables, timing)
}

// Prints the message on standard error, with any control characters escaped, and returns the code.
fn report_error(exit_code: u8, message: Str) -> u8 {
  io.report(exit_code, "talking-book: {system.unquoted_line(message)}")
}

fn main() -> u8 {
  claim never uses files except [Streams.new, Streams.is_error_an_input, run]
  claim never uses Console except [cli.read, cli.report, run]
  claim run.calls.size <= 1

  // Only a wrong option is reported without asking where the message would go.
  claim never uses Stderr except [cli.read, cli.report, run, report_error]
  claim before run(given, streams) {
    Streams.new returned streams and Streams.is_error_an_input(streams, given) returned false
  }

  claim before report_error(_, _) { Streams.is_error_an_input returned false }

  options = command_line.read() catch e { return cli.report(e) }
  streams = Streams()
  if streams.is_error_an_input(options) { return 2 }
  run(options, streams) catch failure {
    return match failure {
      :mistake(message) => report_error(1, message)
      :bad_path(message) => report_error(2, message)
      :write_failed(message) => report_error(3, message)
      :messages_go_to_input => 2
    }
  }

  0
}
