// Finds a sample's file. Its path may have `..` and links, so long as it stays inside the book's
// folder at every step.
//
// The runtime wouldn't follow a link out either, but it prints advice about package.stet when it's
// asked to. So does file_details.resolve_inside, which is why links are followed here.
part full_paths

import file_details
import io
import system

const max_links = 40  // As in Linux, where a path with more counts as a loop.

pub table Problem | message: Str {
  leaves          | "leaves the book's folder"
  bad_name        | "has a name that no file can have"
}

// Returns a path with no `..` or links in it. If one is put there later, it can't lead outside.
pub fn find(folder: Path, sample: Str) -> Path fails Problem | io.Error {
  claim if succeeds { Path.resolve_inside(folder, _) returned result }

  names = if sample.starts_with("/") {
    names_of_full_path(folder, sample) else fail Problem.leaves
  } else {
    names_in(sample)
  }

  reached = follow(folder, names) catch io.Error(e) {
    fail io.Error { ..e, path: "{folder.display().trim_suffix("/")}/{names.join("/")}" }
  }

  inside(folder, reached)
}

// Walks from the top of the folder, and returns the names of the place that these lead to. `..`
// takes a name off what's been reached, and a link gives way to its target. So if `down` links to
// takes/deep, then down/../a.wav leads to takes/a.wav.
fn follow(folder: Path, names: [Text]) -> List<Text> fails Problem | io.Error {
  var ahead = names.reversed(), reached = List<Text>(), links = 0
  while ahead.pop() is some(name) {
    if name == ".." {
      _ = reached.pop() else fail Problem.leaves
      continue
    }

    reached.push(name)
    path = inside(folder, reached)
    stat = io.stat_no_follow(path) else fail io.error(path, :missing)
    if stat.kind is not :link {
      if stat.kind is not :folder and not ahead.is_empty() { fail io.error(path, :not_folder) }
      continue
    }

    links += 1
    if links > max_links { fail io.error(path, :invalid) }
    target = system.decode_file_name(file_details.link_target(path))
    if target.starts_with("/") {
      reached.clear()  // A full target starts again from the top.
      ahead.append(names_of_link_target(folder, path, target).reversed())
    } else {
      _ = reached.pop()  // Any other starts from the folder that the link is in.
      ahead.append(names_in(target).reversed())
    }
  }

  reached
}

fn inside(folder: Path, names: [Text]) -> Path fails Problem {
  folder.resolve_inside("./{names.join("/")}") catch _ { fail :bad_name }
}

// Skips empty names and `.` wherever they are, so take.wav/ is take.wav.
fn names_in(path: Str) -> List<Text> {
  path.split('/').filter(name => name is not "" | ".").map(name => copy name)
}
