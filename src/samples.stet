// Finds a sample's file. Its path may have `..` and links, so long as it stays inside the book's
// folder at every step.
//
// The runtime wouldn't follow a link out either, but it prints advice about package.stet when it's
// asked to. So does file_details.resolve_inside, which is why links are followed here.
import file_details
import io
import system

const max_links = 40  // As in Linux, where a path with more counts as a loop.

pub table Problem | message: Str {
  leaves          | "leaves the book's folder"
  bad_name        | "has a name that no file can have"
}

// Returns a path with no `..` or links in it. If one is put there later, it can't lead outside.
pub fn find(folder: Path, sample: Str) -> Path fails Problem | io.Error {
  claim if succeeds { Path.resolve_inside(folder, _) returned result }

  names = if sample.starts_with("/") {
    names_below(folder, sample) else fail Problem.leaves
  } else {
    names_in(sample)
  }

  reached = follow(folder, names) catch io.Error(e) {
    fail io.Error { ..e, path: "{folder.display().trim_suffix("/")}/{names.join("/")}" }
  }

  inside(folder, reached)
}

// Returns the names, from the top of the folder, of the place that these lead to.
fn follow(folder: Path, names: [Text]) -> List<Text> fails Problem | io.Error {
  var ahead = names.reversed(), reached = List<Text>(), links = 0
  while ahead.pop() is some(name) {
    if name == ".." {
      _ = reached.pop() else fail Problem.leaves
      continue
    }

    reached.push(name)
    path = inside(folder, reached)
    stat = io.stat_no_follow(path) else fail io.error(path, :missing)
    if stat.kind is not :link {
      if stat.kind is not :folder and not ahead.is_empty() { fail io.error(path, :not_folder) }
      continue
    }

    links += 1
    if links > max_links { fail io.error(path, :invalid) }
    target = system.decode_file_name(file_details.link_target(path))
    if target.starts_with("/") {
      reached.clear()
      ahead.append(names_of_full_link(folder, path, target).reversed())
    } else {
      _ = reached.pop()
      ahead.append(names_in(target).reversed())
    }
  }

  reached
}

fn inside(folder: Path, names: [Text]) -> Path fails Problem {
  folder.resolve_inside("./{names.join("/")}") catch _ { fail :bad_name }
}

fn names_in(path: Str) -> List<Text> {
  path.split('/').filter(name => name is not "" | ".").map(name => copy name)
}

// Returns the rest of a full path that starts with the folder's own, as it is or as it was given.
fn names_below(folder: Path, full_path: Str) -> List<Text>? fails io.Error {
  names = names_in(full_path)
  for start in [io.real_path(folder), folder.display()] {
    top = names_in(start)
    if start.starts_with("/") and names.first_items(top.size) == top {
      if names.get(top.size) != ".." { return names[top.size..] }
    }
  }

  none
}

// Returns the names, from the top of the folder, for a link whose target is a full path.
fn names_of_full_link(folder: Path, link: Path, target: Str) -> List<Text>
    fails Problem | io.Error {
  if names_below(folder, target) is some(names) { return names }
  if not may_go_through_given_name(folder, target) { fail Problem.leaves }

  real_path = io.real_path(link) catch io.Error { reason: :denied, .. } { fail Problem.leaves }
  names_below(folder, real_path) else fail Problem.leaves
}

// A link can also start with the working folder and then the book's relative path. The limits hide
// the working folder, so only the runtime can tell. It's asked as seldom as it can be.
fn may_go_through_given_name(folder: Path, target: Str) -> Bool fails io.Error {
  given = names_in(folder.display())
  if folder.display().starts_with("/") or given.is_empty() { return false }

  // With no link or `..` on the way, that would be the folder's real path.
  if given.size == 1 and folder.name() is not none and io.stat_no_follow(folder)?.kind == :folder {
    return false
  }

  (_, rest) = "/{names_in(target).join("/")}/".cut_text("/{given.join("/")}/")
  rest is some(below) and not below.starts_with("../")
}
