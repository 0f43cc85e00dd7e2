// Turns a full path into names from the top of the book's folder, so that the walk can go on with
// it like any other. Nothing outside the folder can be looked at, so the path has to start with a
// known spelling of the folder. Say that the working folder is /work, and that /work/alias is a
// link to the book in /work/story. There are three such spellings:
//
//   Spelling               BOOK was given as   A path that starts with it
//   The real path          anything            /work/story/take.wav
//   A full BOOK            /work/alias         /work/alias/take.wav
//   /work, and then BOOK   alias               /work/alias/take.wav, but only as a link's target
part of samples

// Handles the first two spellings. Returns none if the path starts with neither.
fn names_of_full_path(folder: Path, full_path: Str) -> List<Text>? fails io.Error {
  names = names_in(full_path)
  for spelling in [io.real_path(folder), folder.display()] {
    top = names_in(spelling)
    if spelling.starts_with("/") and goes_into(top, names) { return names[top.size..] }
  }

  none
}

// Handles all three. The limits hide the working folder, so only the runtime can tell the third
// from /old/alias/take.wav. It prints its advice for such a link, so it's asked as seldom as it can
// be.
fn names_of_link_target(folder: Path, link: Path, target: Str) -> List<Text>
    fails Problem | io.Error {
  if names_of_full_path(folder, target) is some(names) { return names }
  if not has_third_spelling(folder) or not may_use_third_spelling(folder, target) {
    fail Problem.leaves
  }

  real_path = io.real_path(link) catch io.Error { reason: :denied, .. } { fail Problem.leaves }
  names_of_full_path(folder, real_path) else fail Problem.leaves
}

// Whether there's a third spelling that may not be the real path. There isn't for a full BOOK, for
// `.`, or for `story`, which is no link. There is for `alias`, `..` or `books/story`.
fn has_third_spelling(folder: Path) -> Bool fails io.Error {
  given = names_in(folder.display())
  if folder.display().starts_with("/") or given.is_empty() { return false }
  given.size > 1 or folder.name() is none or io.stat_no_follow(folder)?.kind != :folder
}

// Takes all that comes before BOOK's names for the working folder. So with `alias`, this is true of
// /work/alias/take.wav and /old/alias/take.wav, and false of /work/spare/take.wav.
fn may_use_third_spelling(folder: Path, target: Str) -> Bool {
  given = names_in(folder.display())
  names = names_in(target)
  for at in 0..names.size {
    if names[at..].first_items(given.size) == given { return goes_into(given, names[at..]) }
  }

  false
}

// Whether a path starts with one spelling of the folder, and doesn't go straight back up. One that
// does, as /work/story/../story/take.wav does, leaves the folder by this spelling. So the runtime
// mustn't be asked about it, but another spelling may still fit, if BOOK is /work/story/../story.
fn goes_into(spelling: [Text], names: [Text]) -> Bool {
  names.first_items(spelling.size) == spelling and names.get(spelling.size) != ".."
}
