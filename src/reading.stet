// Reads the book, its samples and the script, and says which file a mistake is in.
import io
import ./book { Book }
import ./command_line { Options }
import ./failure { Failure }
import ./guard { Guard }
import ./lines { Mistake }
import ./manuscript
import ./samples
import ./script

pub fn read_book(options: Options, edit guard: Guard) -> Book fails Failure {
  claim before Guard.read_input(_, path) {
    path == options.book_path() or samples.find(options.folder.path(), _) returned path
  }

  name = "{options.folder.text().trim_suffix("/")}/book.txt"
  text = read_text(options.book_path(), name, edit guard)
  manuscript.parse(text, sample => {
    read_sample(options.folder.path(), sample, edit guard) catch samples.Problem(problem) {
      fail Failure.mistake("{name}: the path {sample} {problem.message}")
    }
  }) catch e {
    fail match e {
      Mistake(mistake) => mistake_in(name, mistake)
      io.Error(reason) => Failure.bad_path("{reason.unquoted()}")
      Failure(refusal) => refusal
    }
  }
}

pub fn read_script(options: Options, source: Book, edit guard: Guard) -> List<script.Event>
    fails Failure {
  name = options.script_file.text()
  text = read_text(options.script_file.path(), name, edit guard)
  script.parse(text, source) catch e { fail mistake_in(name, e) }
}

fn read_sample(folder: Path, sample: Str, edit guard: Guard) -> manuscript.SampleFile {
  path = samples.find(folder, sample)
  contents = guard.read_input(path)
  manuscript.SampleFile { real_name: io.real_path(path), contents }
}

fn read_text(path: Path, name: Str, edit guard: Guard) -> Text fails Failure {
  guard.read_input(path).into_text() else fail :mistake("{name} isn't UTF-8 text")
}

fn mistake_in(file: Str, mistake: Mistake) -> Failure {
  :mistake("{file}:{mistake.line_number}: {mistake.message}")
}
