// talking-book BOOK SCRIPT --sound FILE
//
// Reads the editor's files, runs the simulation and writes what it played.
import cli
import io
import ./book { Book }
import ./command_line { Options }
import ./cues { Tables }
import ./failure { Failure }
import ./guard { Guard, Streams }
import ./output
import ./reading { read_book, read_script }
import ./reports
import ./samples
import ./script
import ./sensors
import ./session { Session }
import ./simulation { Performance, is_whole_run }

fn main() -> u8 {
  claim never uses files except [Streams.new, Streams.is_error_an_input, run]
  claim never uses Console except [cli.read, cli.report, run]
  claim run.calls.size <= 1

  // Only a wrong option is reported without asking where the message would go.
  claim never uses Stderr except [cli.read, cli.report, run, reports.print_failure]
  claim before run(given, streams) {
    Streams.new returned streams and Streams.is_error_an_input(streams, given) returned false
  }

  claim before reports.print_failure(_) { Streams.is_error_an_input returned false }

  options = command_line.read() catch e { return cli.report(e) }
  streams = Streams()
  if streams.is_error_an_input(options) { return 2 }  // Any message would damage that input.
  run(options, streams) catch e { return reports.print_failure(e) }
  0
}

fn run(options: Options, streams: Streams) fails Failure {
  claim never uses files except [
    Guard.new,
    Guard.read_input,
    Guard.check_sound,
    samples.find,
    io.real_path,
    write_outputs,
  ]
  claim never uses Console except [write_outputs]

  // Each input is compared with this run's own outputs.
  claim before Guard.read_input(guard, _) {
    guard.sound == options.sound and guard.streams == streams
  }

  // Nothing is written until both inputs have been read, and then it's just what they call for.
  claim before write_outputs(sound, written, played) {
    sound == options.sound.path()
      and read_book(options, _) returned written
      and any read_script(given, _, _) returned listed {
        given == options and is_whole_run(session_of(options, written, listed), played)
      }
  }

  // Reading and playing can take any length of time, so only checks after them will do.
  claim before write_outputs(_, _, _) {
    any read_script(_, _, guard) returned _ {
      guard.sound == options.sound
        and guard.streams == streams
        and after simulation.run returned _ { Guard.check_sound(guard) returned _ }
    }
  }

  claim if succeeds { write_outputs returned _ }
  claim write_outputs.calls.size <= 1

  var guard = Guard(options.sound, streams)  // This refuses a --sound file that a stream goes to.
  source = read_book(options, edit guard)
  events = read_script(options, source, edit guard)

  tables = Tables(source.pages)
  timing = options.timing()
  performance = simulation.run(tables, source.format, timing, options.pause, events) catch _ {
    fail :mistake("the narration lasts longer than a WAV file can")
  }

  guard.check_sound()
  write_outputs(options.sound.path(), source, performance) catch e {
    fail :write_failed("{e.unquoted()}")
  }

  reports.print_ignored_touches(performance)
  reports.print_memory(source, tables, timing)
}

spec fn session_of(options: Options, source: Book, events: [script.Event]) -> Session {
  timing = sensors.Timing {
    settle_ms: u16(options.settle),
    release_ms: u16(options.release),
    keep_ms: u16(options.keep),
  }

  Session { pages: source.pages, rate: source.format.rate, timing, pause_ms: options.pause, events }
}

fn write_outputs(sound: Path, source: Book, performance: Performance) {
  // The sound is only ever replaced whole, and the timeline waits until it has been.
  claim never uses files except [io.save_with]
  claim never uses Console except [io.with_stdout]
  claim before io.save_with(path, _, _) { path == sound }
  claim before io.with_stdout(_) { io.save_with returned _ }
  claim if succeeds { output.write_sound(source, performance, _) returned _ }
  claim io.save_with.calls.size <= 1 and output.write_sound.calls.size <= 1
  claim if succeeds { io.printed() == output.timeline_of(source, performance) }

  io.save_with(sound, add => { _ = output.write_sound(source, performance, add) })
  io.with_stdout(add => output.write_timeline(source, performance, add))
}
