// The steps of an undo.
import error
import io
import system
import ./inspection
import ./journal { Journal, Plan, Undo }
import ./left_alone { LeftAlone }
import ./marks
import ./pool
import ./receipts
import ./reopening
import ./report { Report }
import ./runs { Outcome }
import ./survey
import ./tree { Tree, check_same_tree }

// Takes off the mark of a shift that stopped in its survey. Any other mark says where the tree's
// real journal was.
fn nothing_to_undo(target: Tree, was_surveying: Bool) -> error.Error {
  if was_surveying { marks.take_off(target.folder, none) }
  target.check_not_half_shifted() catch error.Error(refusal) {
    return error.other("there's nothing to undo beside this tree, but {refusal}")
  }

  error.other("this tree has no surveyed shift, so there's nothing to undo")
}

// Fails unless an undo may begin. Returns what it's to leave alone in each subtree.
fn look(
  log: Journal,
  target: Tree,
  plan: Plan,
  undo: Undo,
  accepts_changes: Bool,
) -> List<LeftAlone> {
  target.check_no_shift_above()
  log.check_trusted()  // Until the mark was on, a shift above could have given the journal away.
  links = survey.count_names(target.folder, refuses_marks: true) catch survey.MarkedFolder(inner) {
    fail inner.mark.refusal("{target.path}/{inner.path}")
  }

  inspection.inspect(log, target.folder, plan, links, undo.was_shift_finished, accepts_changes)
}

// As in a survey, the tree is marked before any other mark is looked for. An unfinished shift has
// marked it already, and keeps that mark if the undo is refused.
fn begin(log: Journal, target: Tree, plan: Plan, accepts_changes: Bool) {
  target.check_journal_will_last()
  undo = Undo { was_shift_finished: log.unfinished(:shift, plan.subtree_count).is_empty() }
  if undo.was_shift_finished {
    if not marks.is_held(target.folder, log.inode) { target.check_not_half_shifted() }
    marks.put(target.folder, :undoing(log.inode, log.name()))
  }

  left_alone = look(log, target, plan, undo, accepts_changes) catch e {
    if undo.was_shift_finished { marks.take_off(target.folder, log.inode) }
    fail e
  }

  log.begin_undo(undo, left_alone)
}

fn say_already_undone() {
  Log.line("idshift: this tree's shift was already undone, and the tree wasn't looked at")
}

// Whether the journal has no plan, and its receipt says that the undo is complete.
spec fn was_discarded() -> Bool {
  last Journal.read_plan returned none
    and pool.run never called
    and any receipts.find(_, job) returned some(_) { job is :undo }
}

pub fn undo_tree(
  named: Path,
  max_workers: Int,
  accepts_changes: Bool,
  discards_journal: Bool,
) -> Outcome {
  claim before Journal.read_plan { Tree.check_no_mounts returned _ and Journal.lock returned _ }

  // No owner changes until an undo has passed its look, and is durably in the journal.
  claim before Journal.begin_undo(_, _, left_alone) {
    inspection.inspect returned left_alone and Journal.read_undo returned none
  }

  claim before pool.run(_, direction, _, subtree_count, _, _) {
    direction is :undo
      and last Journal.read_plan returned some(plan)
      and plan.subtree_count == subtree_count
      and Tree.id returned plan.tree
      and (Journal.read_undo returned some(_) or Journal.begin_undo returned _)
      and Journal.sync returned _
  }

  // The tree is marked while any worker runs. Once one has, the mark comes off only if none failed.
  claim before pool.run {
    (last marks.put(_, mark) returned _ and mark is :undoing(..))
      or any Journal.unfinished(_, direction, _) returned numbers {
        direction is :undo and numbers.is_empty()
      }
  }

  claim before marks.take_off {
    (last pool.run returned failures and failures.is_empty())
      or Journal.read_undo never returned some(_) and Journal.begin_undo never called
  }

  // An undo is called finished just if no subtree failed, and complete only if no file is left
  // alone.
  claim if succeeds {
    (last pool.run returned failures
        and failures.is_empty() == (result is :complete | :with_exceptions))
      or was_discarded() and result is :complete
  }

  claim if succeeds and result is :complete {
    was_discarded()
      or last Journal.read_plan returned some(plan)
        and runs.is_none_left_alone(:undo, plan.subtree_count)
  }

  // The journal is discarded only on request, once nothing is left to do or report.
  claim before Journal.discard {
    discards_journal
      and (was_discarded()
        or last Journal.read_plan returned some(plan) and runs.is_over(:undo, plan.subtree_count))
  }

  claim if succeeds and discards_journal { (result is :complete) == (Journal.discard returned _) }

  target = Tree.open(named)
  target.check_no_mounts()

  // The mark is read first, since a shift that's just beginning makes its journal before its mark.
  was_surveying = marks.is_held(target.folder, none)
  log = Journal.find(target.journal_path()) else fail nothing_to_undo(target, was_surveying)
  _lock = log.lock()

  // This finishes the discard of a run that stopped.
  if discards_journal
      and receipts.find(log.folder, :undo) is some(report)
      and log.read_plan() is none {
    say_already_undone()
    io.write_stdout(report)
    runs.discard(log)
    return :complete
  }

  plan = log.read_plan() else fail nothing_to_undo(target, marks.is_held(target.folder, none))
  check_same_tree(log, plan, target)

  var summary = Report.new(plan.shift)
  for number in 0..plan.subtree_count { summary.add_subtree(log.read_subtree(number)) }

  is_resumed = log.read_undo() is not none
  if not is_resumed { begin(log, target, plan, accepts_changes) }
  log.sync()
  receipts.take_off(target.folder)  // The shift may have stopped just as its discard began.
  if log.unfinished(:undo, plan.subtree_count).is_empty() {
    say_already_undone()
  } else {
    marks.put(target.folder, :undoing(log.inode, log.name()))
    if is_resumed {
      reopening.reopen_stripped(log, target.folder, plan, :undo)
      links = survey.count_names(target.folder, refuses_marks: false)
      inspection.check_nothing_shared(log, plan, links)
    }
  }

  failures = pool.run(log, :undo, target.path, plan.subtree_count, max_workers, accepts_changes)
  if failures.is_empty() { marks.take_off(target.folder, log.inode) }

  for number in 0..plan.subtree_count {
    invariant summary.has_left_alone() or runs.is_none_left_alone(:undo, number)

    summary.add_left_alone(log.read_left_alone(:undo, number))
  }

  report = summary.undo_text(failures)
  io.write_stdout(report)
  if not failures.is_empty() or summary.has_left_alone() {
    if discards_journal { runs.say_journal_kept(log) }
    return if failures.is_empty() { :with_exceptions } else { :unfinished }
  }

  if discards_journal {
    _ = receipts.put(log.folder, :undo, report)  // Even with none, a second undo does no harm.
    runs.discard(log)
  }

  :complete
}
