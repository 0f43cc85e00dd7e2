// Reads book.txt and the samples that it names. README.md describes the format.
import ./book { Book, Languages, Page, Recording, Sentence, Word, is_same_name }
import ./lines { Line, Lines, Mistake }
import ./wav

// `real_name` is the same whichever path or symbolic link led to the file.
pub data SampleFile { real_name: Text, contents: List<u8> }

// The samples so far, end to end. One that's named again, as a refrain is, is only stored once.
type Samples {
  format: wav.Format? = none,
  sound: List<u8> = [],
  by_real_name: Map<Text, Recording> = Map(),  // These have no words.
  by_name: Map<Text, Recording> = Map(),  // The same ones, so that a refrain isn't read each time.
}

type Parser { lines: Lines, languages: Languages, samples: Samples = Samples {} }

// `load` returns the sample file with a given name.
pub fn parse<E>(text: Str, load: fn(Str) -> SampleFile fails E) -> Book fails Mistake | E {
  var lines = Lines(text)
  var heading = lines.next() else fail Mistake { line_number: 1, message: "the book is empty" }
  languages = parse_languages(edit heading)

  var parser = Parser { lines, languages }, pages = List<Page>()
  while parser.page(pages.size + 1, load) is some(page) { pages.push(page) }
  parser.reject_next_line()

  format = parser.samples.format else fail heading.mistake("the book has no sentences")
  Book { languages, pages, format, sound: take parser.samples.sound }
}

// Returns the file that each `sample` line names, whatever mistakes the book has. This has to find
// every file that `parse` would load, or a message could be printed into one. So both take the line
// apart by `sample_language`.
pub fn sample_names(text: Str) -> Set<Text> {
  var lines = Lines(text), names = Set<Text>()
  loop {
    var line = lines.next() else return names
    if sample_language(edit line) is not none { names.add(line.rest) }
  }
}

// Reads the start of a line such as "sample English take 1.wav", and leaves the file as the rest of
// it. Returns none for any other kind of line, or if there's no file.
fn sample_language(edit line: Line) -> Text? {
  if not line.accept("sample") { return none }
  language = line.word()
  if line.rest.is_empty() { none } else { language }
}

fn parse_languages(edit line: Line) -> Languages {
  has_keyword = line.accept("languages")
  first = line.word()
  second = line.word()
  has_two_names = not second.is_empty() and not is_same_name(first, second)
  if not has_keyword or not has_two_names or not is_printable(first + second) {
    fail line.mistake("expected \"languages\" and two different names")
  }

  line.finish()
  Languages { first, second }
}

fn Parser.page<E>(edit self, number: Int, load: fn(Str) -> SampleFile fails E) -> Page? {
  line = try @lines.next_after("page")
  if line.rest.parse_digits(10) != number { fail line.mistake("expected page {number}") }

  var sentences = List<Sentence>()
  while @sentence(load) is some(sentence) { sentences.push(sentence) }
  Page { sentences }
}

fn Parser.sentence<E>(edit self, load: fn(Str) -> SampleFile fails E) -> Sentence? {
  heading = try @lines.next_after("sentence")
  heading.finish()
  first = @recording(heading, :first, load)
  second = @recording(heading, :second, load)
  Sentence { first, second }
}

fn Parser.recording<E>(
  edit self,
  heading: Line,
  language: book.Language,
  load: fn(Str) -> SampleFile fails E,
) -> Recording {
  name: Text = @languages.name(language)
  var line = @lines.next() else fail heading.mistake("the sentence has no {name} sample")
  is_expected = sample_language(edit line) is some(given) and is_same_name(given, name)
  if not is_expected { fail line.mistake("expected \"sample {name}\" and a file") }

  var recording = @samples.named_by(line, load)
  format = @samples.format else panic("the first sample sets the format")
  while @lines.next_with_number() is some(timing) { add_word(edit recording, timing, format) }
  recording
}

fn Parser.reject_next_line(edit self) {
  if @lines.next() is some(line) {
    fail line.mistake("expected a page, or a sentence on one, and not \"{line.rest}\"")
  }
}

// Returns a recording, with no words yet, of the file that the rest of the line names.
fn Samples.named_by<E>(edit self, line: Line, load: fn(Str) -> SampleFile fails E) -> Recording {
  name = line.rest
  if @by_name.get(name) is some(known) { return known }

  file = load(name)
  recording = @by_real_name.get(file.real_name) else @store(file, line)
  @by_name[name] = recording
  recording
}

fn Samples.store(edit self, file: SampleFile, line: Line) -> Recording {
  name = line.rest
  sample = wav.decode(file.contents) catch problem { fail line.mistake("{name} {problem.message}") }
  if @format is some(format) and sample.format != format {
    fail line.mistake("{name} is {sample.format}, but the first sample is {format}")
  }

  if sample.bytes.is_empty() { fail line.mistake("{name} has no sound in it") }

  frame_size = sample.format.frame_size()
  recording = Recording(@sound.size / frame_size, sample.bytes.size / frame_size)
  @format = sample.format
  @sound.extend(sample.bytes)
  @by_real_name[file.real_name] = recording
  recording
}

fn add_word(edit recording: Recording, take line: Line, format: wav.Format) {
  start_ms = line.milliseconds()
  end_ms = line.milliseconds()
  text = line.rest
  if text.is_empty() { fail line.mistake("expected a word after its times") }
  if not is_printable(text) {
    fail line.mistake("the word has a tab or a control character in it")
  }

  if end_ms <= start_ms { fail line.mistake("the word has to end after it starts") }

  {
    start = format.frame_at(start_ms) else fail book.Misplaced.past_the_end
    end = format.frame_at(end_ms) else fail book.Misplaced.past_the_end
    recording.add(Word { text, start, end })
  } catch misplaced {
    fail line.mistake(match misplaced {
      :overlaps => "the word starts before the one above it ends"
      :past_the_end =>
        "the word ends after its sample, which lasts {format.ms_at(recording.frames)} ms"
    })
  }
}

// Words and names go in the timeline, whose columns a control character could break.
fn is_printable(text: Str) -> Bool { text.bytes.all(byte => byte >= ' ' and byte != 127) }
