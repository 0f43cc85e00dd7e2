// Keeps a run's own files apart. The sound, the timeline and the messages mustn't go into an input,
// and the sound mustn't replace the file that the timeline or the messages go to.
import cli
import io
import ./command_line { Options }
import ./failure { Failure }
import ./manuscript
import ./samples

// The files that the timeline and the messages go to. A stream stays on one file for the whole run,
// and is slow to look up for every sample.
pub type Streams { output: io.Stat?, error: io.Stat? }

// A file that the run has read. If it's moved, `stat` still says which file it is.
type InputFile { path: Path, stat: io.Stat? }

pub type Guard {
  pub readonly sound: cli.File,
  pub readonly streams: Streams,
  inputs: List<InputFile> = [],
}

// Every guard asks this, so a link or another spelling of a path can't get past one.
fn is_same_file(first: io.Stat?, second: io.Stat?) -> Bool {
  claim result == not are_apart(first, second)

  first is some(one) and second is some(other) and one.is_same_file(other)
}

spec fn are_apart(first: io.Stat?, second: io.Stat?) -> Bool {
  one = first else return true
  other = second else return true
  one.device != other.device or one.inode != other.inode
}

// Returns none for a terminal, a pipe or /dev/null, which are safe to share. A bad path is reported
// when it's read or saved, and a system needn't have /dev/stdout or /dev/stderr.
fn regular_file(path: Path) -> io.Stat? {
  claim never uses files except [io.stat]

  stat = try (io.stat(path) catch _ { none })
  if stat.kind is :file { stat } else { none }
}

fn look_up(path: Path) -> io.Stat? fails Failure {
  claim never uses files except [io.stat]
  claim if succeeds { io.stat(path) returned result }

  io.stat(path) catch e { fail :bad_path("{e.unquoted()}") }
}

fn standard_output() -> io.Stat? { regular_file("/dev/stdout") }
fn standard_error() -> io.Stat? { regular_file("/dev/stderr") }

pub fn Streams.new() -> Streams {
  claim never uses files except [io.stat]
  claim standard_output returned result.output and standard_error returned result.error

  Streams { output: standard_output(), error: standard_error() }
}

// A run can fail before it reaches an input, so this looks ahead at all of them.
pub fn Streams.is_error_an_input(self, options: Options) -> Bool {
  claim never uses files except [files.read]

  if @error is none { return false }

  // The script is first, as even a look at a book.txt that links to elsewhere prints a message.
  if is_same_file(regular_file(options.script_file.path()), @error) { return true }

  // A pipe can only be read once, so that's left for the run, as is reporting a failure.
  book_file = regular_file(options.book_path()) else return false
  if is_same_file(book_file, @error) { return true }
  text = io.read(options.book_path()) catch _ { return false }
  manuscript.sample_names(text.utf8_lossy()).any(sample => {
    path = samples.find(options.folder.path(), sample) catch _ { return false }
    is_same_file(regular_file(path), @error)
  })
}

spec fn Streams.are_apart_from(self, file: io.Stat?) -> Bool {
  are_apart(file, @output) and are_apart(file, @error)
}

// Fails if the sound would replace a stream's file. That's known before anything has been read, so
// it's reported ahead of any mistake, and without waiting for a long run.
pub fn Guard.new(sound: cli.File, streams: Streams) -> Guard fails Failure {
  claim never uses files except [io.stat]
  claim if succeeds { result.sound == sound and result.streams == streams }

  check_streams(streams, look_up(sound.path()))
  Guard { sound, streams }
}

fn check_streams(streams: Streams, sound_file: io.Stat?) fails Failure {
  claim succeeds == streams.are_apart_from(sound_file)

  if is_same_file(sound_file, streams.output) {
    fail :bad_path("the timeline would be lost, as it goes to the --sound file")
  }

  if is_same_file(sound_file, streams.error) {
    fail :bad_path("the messages would be lost, as they go to the --sound file")
  }
}

// Every input is read here, so each is compared with the outputs, and listed for `check_sound`.
pub fn Guard.read_input(edit self, path: Path) -> List<u8> fails Failure {
  claim never uses files except [io.stat, io.read]
  claim @sound == old @sound and @streams == old @streams
  claim before io.read(input, _) { input == path }
  claim before io.read(_, _) {
    any io.stat(asked) returned file {
      asked == path
        and (old @streams).are_apart_from(file)
        and any io.stat(sound) returned sound_file {
          sound == (old @sound).path() and are_apart(file, sound_file)
        }
    }
  }

  file = look_up(path)
  if is_same_file(file, @streams.error) { fail :messages_go_to_input }
  if is_same_file(file, @streams.output) {
    fail :bad_path("the timeline would be written into one of the inputs")
  }

  if is_same_file(file, look_up(@sound.path())) { fail @overwrite_refusal() }
  @inputs.push(InputFile { path, stat: file })
  io.read(path) catch e { fail :bad_path("{e.unquoted()}") }
}

// Fails if the --sound name now leads to one of the run's other files. A link may have been made
// there, or an input moved or saved afresh, since the run began.
pub fn Guard.check_sound(self) fails Failure {
  claim never uses files except [io.stat]
  claim if succeeds {
    any io.stat(sound) returned sound_file {
      sound == @sound.path()
        and @streams.are_apart_from(sound_file)
        and Guard.check_inputs(self, sound_file) returned _
    }
  }

  sound_file = look_up(@sound.path())
  check_streams(@streams, sound_file)
  @check_inputs(sound_file)
}

// An input is both the file that was read and whatever has its name now.
fn Guard.check_inputs(self, sound_file: io.Stat?) fails Failure {
  claim if succeeds {
    every input in @inputs {
      are_apart(input.stat, sound_file)
        and any io.stat(asked) returned file { asked == input.path and are_apart(file, sound_file) }
    }
  }

  for input in @inputs {
    if is_same_file(input.stat, sound_file) or is_same_file(look_up(input.path), sound_file) {
      fail @overwrite_refusal()
    }
  }
}

fn Guard.overwrite_refusal(self) -> Failure {
  :bad_path("--sound would overwrite {@sound.text()}, which is an input")
}
