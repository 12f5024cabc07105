// An undo's look at the tree, which the container may have used since it was shifted. This names
// on standard error each file that's in the undo's way, and changes nothing.
import error
import io
import ./changes
import ./hard_links { HardLinks }
import ./journal { Journal, Plan }
import ./left_alone { LeftAlone }
import ./long_paths
import ./mapping { Shift }
import ./outside_names
import ./privileges
import ./problems { Problem, Reason }
import ./report { shown_path }
import ./survey { Subtree }

// Returns what has changed since the survey, and changes nothing. No worker may be running.
fn find_changes(
  tree: io.Folder,
  shift: Shift,
  subtree: Subtree,
  left_alone: Set<Text>,
  was_shift_finished: Bool,
) -> List<Problem> {
  claim never uses files except [files.read]

  changes.visit_files(tree, subtree, left_alone, record => {
    long_paths.reach(tree, record.path, (folder, path) => {
      shifted_owner = shift.new_owner(record.owner)
        else return changes.check_untouched(folder, path, record, shift)

      _ = changes.check_as_surveyed(folder, path, record, shifted_owner, shift)
      is_other_program = record.kind is :regular
        and not privileges.is_program_as_surveyed(folder.open(path), record.privileges, shift.users)
      if is_other_program
          or (was_shift_finished and changes.has_lost_privilege(folder, path, record)) {
        fail Reason.changed
      }
    })
  })
}

fn describe(reason: Reason) -> Text {
  match reason {
    :added => "added since the survey"
    :changed => "changed since the survey"
    :gone(_) => "removed since the survey"
    :would_lose_bit | :lost_bit | :not_synced | :failed(_) => "{reason}"
  }
}

// Names each problem, and all that's in a new folder.
fn name_problems(tree: io.Folder, subtree: Subtree, problems: [Problem]) {
  if problems.is_empty() { return }

  var changed = LeftAlone {}
  _ = changed.accept(problems, accepts_new: true)
  named = copy changed.paths
  unread = changed.add_contents(tree, subtree, problems)
  contents = changed.paths.difference(named).map(path => Problem { path, reason: :added })
  for problem in (problems + contents + unread).sorted_by(problem => problem.path[..]) {
    io.print_error("{shown_path(problem.path)}: {describe(problem.reason)}")
  }
}

// Whether this subtree has been checked, and `left` has what the shift left alone and each problem
// that was found, all of which are changes that the shift or this run has accepted.
spec fn is_cleared(number: Int, left: LeftAlone, accepts_changes: Bool) -> Bool {
  any Journal.read_left_alone(_, direction, asked) returned earlier {
    direction is :shift
      and asked == number
      and (every path in earlier.paths { left.paths.has(path) })
      and any Journal.read_subtree(_, surveyed) returned subtree {
        surveyed == number and any find_changes(_, _, checked, _, _) returned found {
          checked == subtree and every problem in found {
            problem.reason.is_change()
              and left.paths.has(problem.path)
              and (accepts_changes or earlier.paths.has(problem.path))
          }
        }
      }
  }
}

// Fails unless an undo may begin. Returns what it's to leave alone in each subtree.
pub fn inspect(
  log: Journal,
  tree: io.Folder,
  plan: Plan,
  links: HardLinks,
  was_shift_finished: Bool,
  accepts_changes: Bool,
) -> List<LeftAlone> {
  claim never uses files except [files.read]

  // What the shift left alone stays so, and any other problem has to be an accepted change.
  claim if succeeds {
    result.size == plan.subtree_count and every number in 0..plan.subtree_count {
      is_cleared(number, result[number], accepts_changes)
    }
  }

  var left_alone = List<LeftAlone>(), has_changes = false, has_errors = false
  for number in 0..plan.subtree_count {
    invariant left_alone.size == number
      and (has_changes
        or has_errors
        or every done in 0..number { is_cleared(done, left_alone[done], accepts_changes) })

    subtree = log.read_subtree(number)
    var left = log.read_left_alone(:shift, number)
    found = find_changes(tree, plan.shift, subtree, left.paths, was_shift_finished)
    var problems = left.accept(found, accepts_changes)
    problems.append(left.add_contents(tree, subtree, found))
    name_problems(tree, subtree, problems)
    if problems.any(problem => problem.reason.is_change()) { has_changes = true }
    if problems.any(problem => not problem.reason.is_change()) { has_errors = true }
    left_alone.push(left)
  }

  all_subtrees = List.filled_by(plan.subtree_count, number => number)
  outside_names.check_for_undo(links, plan.shift, log, all_subtrees)
  if has_errors {
    fail error.other("not all of the files above could be checked")
  }

  if has_changes {
    fail error.other("the tree has changed. To leave the files above alone, add --accept-changes")
  }

  left_alone
}
