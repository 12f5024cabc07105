// The steps of an undo.
import error
import io
import system
import ./commands { Outcome }
import ./inspection
import ./journal { Journal, Plan, Undo }
import ./left_alone { LeftAlone }
import ./marks
import ./pool
import ./report { Report }
import ./survey
import ./tree { Tree }

// Takes off the mark of a shift that stopped in its survey. Any other mark says where the tree's
// real journal was.
fn nothing_to_undo(target: Tree, was_surveying: Bool) -> error.Error {
  if was_surveying { marks.take_off(target.folder, none) }
  target.check_not_half_shifted() catch error.Error(refusal) {
    return error.other("there's nothing to undo beside this tree, but {refusal}")
  }

  error.other("this tree has no surveyed shift, so there's nothing to undo")
}

// Fails unless an undo may begin. Returns what it's to leave alone in each subtree.
fn look(
  log: Journal,
  target: Tree,
  plan: Plan,
  undo: Undo,
  accepts_changes: Bool,
) -> List<LeftAlone> {
  target.check_no_shift_above()
  log.check_trusted()  // Until the mark was on, a shift above could have given the journal away.
  links = survey.count_names(target.folder, refuses_marks: true) catch survey.MarkedFolder(inner) {
    fail inner.mark.refusal("{target.path}/{inner.path}")
  }

  inspection.inspect(log, target.folder, plan, links, undo.was_shift_finished, accepts_changes)
}

// As in a survey, the tree is marked before any other mark is looked for. An unfinished shift has
// marked it already, and keeps that mark if the undo is refused.
fn begin(log: Journal, target: Tree, plan: Plan, accepts_changes: Bool) {
  target.check_journal_will_last()
  undo = Undo { was_shift_finished: log.unfinished(:shift, plan.subtree_count).is_empty() }
  if undo.was_shift_finished {
    if not marks.is_held(target.folder, log.inode) { target.check_not_half_shifted() }
    marks.put(target.folder, :undoing(log.inode, log.name()))
  }

  left_alone = look(log, target, plan, undo, accepts_changes) catch e {
    if undo.was_shift_finished { marks.take_off(target.folder, log.inode) }
    fail e
  }

  log.begin_undo(undo, left_alone)
}

pub fn undo_tree(named: Path, max_workers: Int, accepts_changes: Bool) -> Outcome {
  target = Tree.open(named)
  target.check_no_mounts()

  // The mark is read first, since a shift that's just beginning makes its journal before its mark.
  was_surveying = marks.is_held(target.folder, none)
  log = Journal.find(target.journal_path()) else fail nothing_to_undo(target, was_surveying)
  _lock = log.lock()
  plan = log.read_plan() else fail nothing_to_undo(target, marks.is_held(target.folder, none))
  commands.check_same_tree(log, plan, target)

  var summary = Report.new(plan.shift)
  for number in 0..plan.subtree_count { summary.add_subtree(log.read_subtree(number)) }

  is_resumed = log.read_undo() is not none
  if not is_resumed { begin(log, target, plan, accepts_changes) }
  log.sync()
  if log.unfinished(:undo, plan.subtree_count).is_empty() {
    Log.line("idshift: this tree's shift was already undone, and the tree wasn't looked at")
  } else {
    marks.put(target.folder, :undoing(log.inode, log.name()))
    if is_resumed {
      inspection.check_nothing_shared(
        log,
        plan,
        survey.count_names(target.folder, refuses_marks: false),
      )
    }
  }

  failures = pool.run(log, :undo, target.path, plan.subtree_count, max_workers, accepts_changes)
  if failures.is_empty() { marks.take_off(target.folder, log.inode) }

  for number in 0..plan.subtree_count { summary.add_left_alone(log.read_left_alone(:undo, number)) }

  io.write_stdout(summary.undo_text(failures))
  if not failures.is_empty() { return :unfinished }
  if summary.has_left_alone() { :with_exceptions } else { :complete }
}
