// The steps of an undo.
import error
import io
import system
import ./commands { Outcome }
import ./inspection
import ./journal { Journal, Plan, Undo }
import ./marks
import ./pool
import ./report { Report }
import ./survey
import ./tree { Tree }

fn nothing_to_undo() -> error.Error {
  error.other("this tree has no surveyed shift, so there's nothing to undo")
}

fn begin(log: Journal, target: Tree, plan: Plan, accepts_changes: Bool) {
  target.check_journal_will_last()
  was_shift_finished = log.unfinished(:shift, plan.subtree_count).is_empty()
  links = survey.count_names(target.folder)
  left_alone =
    inspection.inspect(log, target.folder, plan, links, was_shift_finished, accepts_changes)
  log.begin_undo(Undo { was_shift_finished }, left_alone)
}

pub fn undo_tree(named: Path, max_workers: Int, accepts_changes: Bool) -> Outcome {
  target = Tree.open(named)
  target.check_no_mounts()
  log = Journal.find(target.journal_path()) else fail nothing_to_undo()
  _lock = log.lock()
  plan = log.read_plan() else fail nothing_to_undo()
  commands.check_same_tree(log, plan, target)

  var summary = Report.new(plan.shift)
  for number in 0..plan.subtree_count { summary.add_subtree(log.read_subtree(number)) }

  if log.read_undo() is none {
    begin(log, target, plan, accepts_changes)
  } else if log.unfinished(:undo, plan.subtree_count).is_empty() {
    Log.line("idshift: this tree's shift was already undone, and the tree wasn't looked at")
  } else {
    inspection.check_nothing_shared(log, plan, survey.count_names(target.folder))
  }

  log.sync()
  failures = pool.run(log, :undo, target.path, plan.subtree_count, max_workers, accepts_changes)
  if failures.is_empty() { marks.take_off(target.folder, log.inode) }

  for number in 0..plan.subtree_count { summary.add_left_alone(log.read_left_alone(:undo, number)) }

  io.write_stdout(summary.undo_text(failures))
  if not failures.is_empty() { return :unfinished }
  if summary.has_left_alone() { :with_exceptions } else { :complete }
}
