// What a run says on standard error.
import bytes
import io
import system
import ./book { Book }
import ./cues { Tables }
import ./device { Device }
import ./failure { Failure }
import ./sensors { Timing }
import ./simulation { Performance }

pub fn print_ignored_touches(performance: Performance) {
  for touch in performance.ignored {
    page = touch.spot.place.page + 1
    io.print_error("Ignored the touch at {touch.at_ms} ms, as page {page} wasn't open.")
  }
}

pub fn print_memory(source: Book, tables: Tables, timing: Timing) {
  working = bytes.memory_size(Device(tables, timing, 0)) else panic("a Device is plain data")
  rom = "{source.sound.size.with_commas()} bytes of sound and {tables.byte_size().with_commas()} of cues"
  io.print_error("The book needs {rom}, and {working} bytes of working memory.")
}

// Prints the failure's message, if it has one, and returns the exit code.
pub fn print_failure(failure: Failure) -> u8 {
  match failure {
    :mistake(message) => print_error(1, message)
    :bad_path(message) => print_error(2, message)
    :write_failed(message) => print_error(3, message)
    :messages_go_to_input => 2
  }
}

// Any control characters in the message are escaped.
fn print_error(exit_code: u8, message: Str) -> u8 {
  io.report(exit_code, "talking-book: {system.unquoted_line(message)}")
}
