// The files that have changed since the survey, and that the operator has agreed to leave alone.
import bytes { Bytes }
import file_trees
import io
import system
import ./long_paths
import ./problems { Problem, Reason }
import ./survey { Subtree }

// One subtree's. A path that's here is never shifted, even if its change is undone, so every later
// report can go on listing it.
pub data LeftAlone { paths: Set<Text> = Set() }

pub LeftAlone is Bytes { is_saved = true }

// Takes in the changes that are accepted, and returns the problems that still fail the subtree.
pub fn LeftAlone.accept(edit self, problems: [Problem], accepts_new: Bool) -> List<Problem> {
  // No problem goes unreported, and only a change is ever excused.
  claim every problem in problems {
    result.has(problem) or (problem.reason.is_change() and @paths.has(problem.path))
  }

  // No path is forgotten, and none is added unless the operator has asked for that.
  claim every path in old @paths { @paths.has(path) }
  claim if not accepts_new { @paths == old @paths }

  var remaining = List<Problem>()
  for problem in problems {
    if not problem.reason.is_change() {
      remaining.push(problem)
    } else if accepts_new {
      @paths.add(problem.path)
    } else if not @paths.has(problem.path) {
      remaining.push(problem)
    }
  }

  remaining
}

// Returns nothing if there's no folder at `path`.
fn paths_below(tree: io.Folder, path: Str) -> List<Text> {
  top = long_paths.reach(tree, path, (folder, rest) => folder.subfolder(rest)) catch e {
    if Reason.of(e.reason).is_change() { return [] }
    fail e
  }

  var paths = List<Text>()
  file_trees.walk_in(top, entry => {
    match entry.event {
      :found(_) => paths.push("{path}/{system.decode_file_name(entry.relative_path)}")
      :leaving(_) => {}
      :failed(reason) => fail file_trees.error_at(entry, reason)
    }

    :enter
  })

  paths
}

// A worker names a new folder without going into it, but all that's in it is left alone too.
// Returns the folders that couldn't be read.
pub fn LeftAlone.add_contents(
  edit self,
  tree: io.Folder,
  subtree: Subtree,
  problems: [Problem],
) -> List<Problem> {
  claim every path in old @paths { @paths.has(path) }

  folders = subtree.records.filter(record => record.kind is :folder)
  searched = Set.of(folders.map(record => copy record.path))
  var unread = List<Problem>()
  for problem in problems {
    if not @paths.has(problem.path) or searched.has(problem.path) { continue }

    paths = paths_below(tree, problem.path) catch e {
      unread.push(Problem { path: problem.path, reason: :failed(e.reason) })
      continue
    }

    for path in paths { @paths.add(path) }
  }

  unread
}
