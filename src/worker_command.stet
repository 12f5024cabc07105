// The steps of `idshift worker`, which a shift or an undo runs for each subtree.
import error
import io
import ./journal { Journal }
import ./mapping { Direction }
import ./problems { Problem }
import ./report { shown_path }
import ./runs { Outcome }
import ./shift_worker
import ./tree { Tree, check_same_tree }
import ./undo_worker

// Whether each problem is a change, and has just been saved in this subtree's list.
spec fn is_all_left_alone(problems: [Problem], direction: Direction, number: Int) -> Bool {
  last Journal.save_left_alone(_, direction, number, left) returned _
    and every problem in problems { problem.reason.is_change() and left.paths.has(problem.path) }
}

pub fn work_on_subtree(named: Path, number: Int, accepts_changes: Bool) -> Outcome {
  // A worker goes by the journal alone, and only on the tree that the journal is for.
  claim before shift_worker.shift_subtree(_, shift, subtree, _) {
    Journal.read_subtree(_, number) returned subtree
      and last Journal.read_plan returned some(plan)
      and shift == plan.shift
      and number < plan.subtree_count
      and Tree.id returned plan.tree
      and last Journal.read_undo returned none
  }

  claim before undo_worker.restore_subtree(_, undo, _, shift, subtree, _) {
    Journal.read_subtree(_, number) returned subtree
      and last Journal.read_plan returned some(plan)
      and shift == plan.shift
      and number < plan.subtree_count
      and Tree.id returned plan.tree
      and last Journal.read_undo returned some(begun)
      and begun == undo
  }

  // It succeeds only if each problem is a change, and is in the journal for every later report.
  claim if succeeds and result is :complete {
    (last shift_worker.shift_subtree returned problems
        and is_all_left_alone(problems, :shift, number))
      or last undo_worker.restore_subtree returned problems
        and is_all_left_alone(problems, :undo, number)
  }

  // A file that was left alone stays in the journal.
  claim before Journal.save_left_alone(_, direction, saved_number, left) {
    saved_number == number
      and last Journal.read_left_alone(_, direction, number) returned earlier
      and every path in earlier.paths { left.paths.has(path) }
  }

  target = Tree.open(named)
  log = Journal.open(target.journal_path())
  plan = log.read_plan() else fail error.other("this tree hasn't been surveyed")
  check_same_tree(log, plan, target)
  if number >= plan.subtree_count { fail error.other("there's no subtree {number}") }

  subtree = log.read_subtree(number)
  begun = log.read_undo()
  direction: Direction = if begun is none { :shift } else { :undo }
  var left = log.read_left_alone(direction, number)
  found = match begun {
    none => shift_worker.shift_subtree(target.folder, plan.shift, subtree, left.paths)
    some(undo) =>
      undo_worker.restore_subtree(log, undo, target.folder, plan.shift, subtree, left.paths)
  }

  var problems = left.accept(found, accepts_changes)
  problems.append(left.add_contents(target.folder, subtree, found))
  for problem in problems {
    io.print_error("{shown_path(problem.path)}: {problem.reason}")
  }

  log.save_left_alone(direction, number, left)
  if problems.is_empty() { :complete } else { :unfinished }
}
