// The steps of an undo.
import error
import io
import system
import ./inspection
import ./journal { Journal, Undo }
import ./left_alone { LeftAlone }
import ./marks
import ./outside_names
import ./pool
import ./receipts
import ./reopening
import ./runs { Outcome, Run, Settings, is_none_left_alone, is_over }
import ./survey
import ./tree { Tree, check_same_tree }

// Takes off the mark of a shift that stopped in its survey. Any other mark says where the tree's
// real journal was.
fn nothing_to_undo(target: Tree, was_surveying: Bool) -> error.Error {
  if was_surveying { marks.take_off(target.folder, :survey) }
  target.check_not_half_shifted() catch error.Error(refusal) {
    return error.other("there's nothing to undo beside this tree, but {refusal}")
  }

  error.other("this tree has no surveyed shift, so there's nothing to undo")
}

// Fails unless an undo may begin. Returns what it's to leave alone in each subtree.
fn look(run: Run, undo: Undo) -> List<LeftAlone> {
  Run { target, log, plan, settings, .. } = run
  links = target.refuse_overlaps(log, () => survey.count_names(target.folder, refuses_marks: true))
  inspection.inspect(
    log, target.folder, plan, links, undo.was_shift_finished, settings.accepts_changes,
  )
}

// An unfinished shift has marked the tree already, and keeps that mark if the undo is refused.
fn begin(run: Run) {
  Run { target, log, plan, .. } = run
  target.check_journal_will_last()
  undo = Undo { was_shift_finished: log.is_finished(:shift, plan) }
  if undo.was_shift_finished {
    if not marks.is_held_by(target.folder, :journal(log.inode)) { target.check_not_half_shifted() }
    marks.put(target.folder, :undoing(log.inode, log.name()))
  }

  left_alone = look(run, undo) catch e {
    if undo.was_shift_finished { marks.take_off(target.folder, :journal(log.inode)) }
    fail e
  }

  log.begin_undo(undo, left_alone)
}

fn say_already_undone() {
  Log.line("idshift: this tree's shift was already undone, and the tree wasn't looked at")
}

// Begins the undo or resumes it, or only repeats its report if every subtree is undone.
fn undo_by_plan(run: Run) -> Outcome {
  Run { target, log, plan, .. } = run
  var summary = run.begin_report()
  is_resumed = log.read_undo() is not none
  if not is_resumed { begin(run) }
  log.sync()
  receipts.take_off(target.folder)  // The shift may have stopped just as its discard began.
  if run.is_finished() {
    say_already_undone()
  } else {
    marks.put(target.folder, :undoing(log.inode, log.name()))
    if is_resumed {
      reopening.reopen_stripped(log, target.folder, plan, :undo)
      links = survey.count_names(target.folder, refuses_marks: false)
      remaining = log.unfinished(:undo, plan.subtree_count)
      outside_names.check_for_undo(links, plan.shift, log, remaining)
    }
  }

  failures = run.finish_subtrees()
  run.add_left_alone(edit summary)
  run.conclude(summary, failures)
}

// Whether the journal has no plan, and its receipt says that the undo is complete.
spec fn was_discarded() -> Bool {
  last Journal.read_plan returned none
    and pool.run never called
    and any receipts.find(_, job) returned some(_) { job is :undo }
}

pub fn undo_tree(named: Path, settings: Settings) -> Outcome {
  claim before Journal.read_plan { Tree.check_no_mounts returned _ and Journal.lock returned _ }

  // No owner changes until an undo has passed its look, and is durably in the journal.
  claim before Journal.begin_undo(_, _, left_alone) {
    inspection.inspect returned left_alone and Journal.read_undo returned none
  }

  claim before pool.run(_, direction, _, subtree_count, _, _) {
    direction is :undo
      and last Journal.read_plan returned some(plan)
      and plan.subtree_count == subtree_count
      and Tree.id returned plan.tree
      and (Journal.read_undo returned some(_) or Journal.begin_undo returned _)
      and Journal.sync returned _
  }

  // The tree is marked while any worker runs. Once one has, the mark comes off only if none failed.
  claim before pool.run {
    (last marks.put(_, mark) returned _ and mark is :undoing(..))
      or any Journal.unfinished(_, direction, _) returned numbers {
        direction is :undo and numbers.is_empty()
      }
  }

  claim before marks.take_off {
    (last pool.run returned failures and failures.is_empty())
      or Journal.read_undo never returned some(_) and Journal.begin_undo never called
  }

  // An undo is called finished just if no subtree failed, and complete only if no file is left
  // alone.
  claim if succeeds {
    (last pool.run returned failures
        and failures.is_empty() == (result is :complete | :with_exceptions))
      or was_discarded() and result is :complete
  }

  claim if succeeds and result is :complete {
    was_discarded()
      or last Journal.read_plan returned some(plan)
        and is_none_left_alone(:undo, plan.subtree_count)
  }

  // The journal is discarded only on request, once nothing is left to do or report.
  claim before Journal.discard {
    settings.discards_journal
      and (was_discarded()
        or last Journal.read_plan returned some(plan) and is_over(:undo, plan.subtree_count))
  }

  claim if succeeds and settings.discards_journal {
    (result is :complete) == (Journal.discard returned _)
  }

  target = Tree.open(named)
  target.check_no_mounts()

  // The mark is read first, since a shift that's just beginning makes its journal before its mark.
  was_surveying = marks.is_held_by(target.folder, :survey)
  log = Journal.find(target.journal_path()) else fail nothing_to_undo(target, was_surveying)
  _lock = log.lock()

  // This finishes the discard of a run that stopped.
  if settings.discards_journal
      and receipts.find(log.folder, :undo) is some(report)
      and log.read_plan() is none {
    say_already_undone()
    io.write_stdout(report)
    runs.discard(log)
    return :complete
  }

  plan = log.read_plan() else fail nothing_to_undo(target, marks.is_held_by(target.folder, :survey))
  check_same_tree(log, plan, target)
  run = Run { direction: :undo, target, log, plan, settings }
  undo_by_plan(run)
}
