// The steps of a shift.
import error
import file_details
import io
import system
import ./journal { Journal, Plan }
import ./mapping { Shift }
import ./marks
import ./outside_names
import ./pool
import ./receipts
import ./reopening
import ./report { Report }
import ./runs { Outcome, Run, Settings, do_all_map, is_none_left_alone, is_over }
import ./survey
import ./tree { Tree, check_not_journal, check_same_tree }

// Any other mappings would be applied on top of these, to the files that are already shifted.
fn check_same_shift(log: Journal, plan: Plan, target: Tree, shift: Shift) {
  if plan.shift == shift { return }

  Shift { users, groups } = plan.shift
  options = system.unquoted_line(
    "--from {users.from} --to {users.to} --from-groups {groups.from} --to-groups {groups.to}"
  )

  // A shift's last step is to take its mark off.
  if log.is_finished(:shift, plan) and not marks.is_held_by(target.folder, :journal(log.inode)) {
    fail error.other("this tree was shifted with {options}. To shift it again, remove {log.name()}")
  }

  fail error.other("this tree is partly shifted. Finish that first, with {options}")
}

fn find_receipt(target: Tree, shift: Shift) -> Text? {
  receipts.find(target.folder, :shift(target.id(), shift))
}

// `record` names what says that the shift is complete. The tree may have been refilled since.
fn check_still_shifted(target: Tree, shift: Shift, record: LogLine) {
  top = file_details.metadata_of(target.folder)
  if shift.is_in_new_ranges(top.user, top.group) { return }

  reason: LogLine = "since its top's owner is outside the new ranges"
  fail error.other("this tree is no longer shifted, {reason}. To shift it afresh, remove {record}")
}

fn receipt_name() -> LogLine { "its attribute {receipts.attribute}" }

// A refusal mustn't leave a new journal, which could be in a half-shifted tree or where the real
// one belongs. The journal is looked for last, since another run on this tree may make it, and its
// mark, meanwhile.
fn check_before_making_journal(target: Tree, shift: Shift) {
  {
    target.check_not_half_shifted()
    target.check_no_shift_above()
    if find_receipt(target, shift) is not none {
      check_still_shifted(target, shift, receipt_name())
    }
  } catch e {
    if not io.exists(target.journal_path()) { fail e }
  }
}

// Returns the number of subtrees.
fn survey_tree(log: Journal, target: Tree, shift: Shift, subtree_size: Int) -> Size {
  claim before survey.split(_, _, _) {
    marks.put returned _ and after marks.put returned _ { Tree.check_no_shift_above returned _ }
  }

  marks.put(target.folder, :surveying)
  target.refuse_overlaps(log, () => log.save_survey(add => {
    outside_names.check_for_shift(survey.split(target.folder, subtree_size, add), shift)
  }))
}

// A tree is surveyed only while it has no plan, which is before any worker has started.
fn find_or_make_plan(log: Journal, target: Tree, shift: Shift, subtree_size: Int) -> Plan {
  claim before survey.split(_, _, _) {
    Journal.read_plan returned none
      and Tree.check_journal_will_last returned _
      and Tree.check_not_half_shifted returned _
  }

  claim if succeeds { result.shift == shift and Tree.id returned result.tree }

  // A plan that's there is never replaced by another.
  claim if succeeds {
    every Journal.read_plan returned found { found is none or found == result }
  }

  if log.read_plan() is some(plan) {
    check_same_tree(log, plan, target)
    check_same_shift(log, plan, target, shift)
    return plan
  }

  target.check_journal_will_last()
  target.check_not_half_shifted()
  subtree_count = survey_tree(log, target, shift, subtree_size) catch e {
    marks.take_off(target.folder, :journal(log.inode))
    fail e
  }

  Plan { tree: target.id(), shift, subtree_count }
}

// Refuses a shift once an undo has begun, unless that has given every file back.
fn retire_if_undone(log: Journal, target: Tree) {
  claim if succeeds {
    Journal.read_plan returned none
      or Journal.read_undo returned none
      or Journal.retire_plan returned _
  }

  // The only record of the original owners is never given up while a file may still need it.
  claim before Journal.retire_plan {
    last Journal.read_plan returned some(plan)
      and (every number in 0..plan.subtree_count {
        Journal.is_done(_, :undo, number) returned true
      })
      and is_none_left_alone(:undo, plan.subtree_count)
  }

  plan = log.read_plan() else return
  if log.read_undo() is none { return }
  check_same_tree(log, plan, target)

  // An undo's last step is to take its mark off.
  if not log.is_finished(:undo, plan) or marks.is_held_by(target.folder, :journal(log.inode)) {
    fail error.other("this tree is partly undone. Run `undo` to finish that first")
  }

  for number in 0..plan.subtree_count {
    invariant is_none_left_alone(:undo, number)

    if not log.read_left_alone(:undo, number).paths.is_empty() {
      advice: LogLine = "To shift it again, remove {log.name()} first"
      fail error.other("files that this tree's undo left alone may still be shifted. {advice}")
    }
  }

  // A refusal mustn't empty a journal that's part of a half-shifted tree.
  target.check_not_half_shifted()
  target.check_no_shift_above()
  log.retire_plan()
}

// Whether the journal has no plan, and this shift's own receipt says that it's complete.
spec fn was_discarded(shift: Shift) -> Bool {
  last Journal.read_plan returned none
    and pool.run never called
    and any receipts.find(_, job) returned some(_) {
      job is :shift(tree, done) and done == shift and Tree.id returned tree
    }
}

// Whether the tree's top has been seen to have a user and a group in this shift's new ranges.
spec fn was_top_seen_shifted(shift: Shift) -> Bool {
  any file_details.metadata_of<io.Folder>(seen) returned top {
    (any Tree.open returned target { seen.name == target.folder.name })
      and (any range in shift.users.to.ranges { 0 <= top.user - range.start < range.count })
      and any range in shift.groups.to.ranges { 0 <= top.group - range.start < range.count }
  }
}

// `remedy` is what it would take to shift the tree again, unless this run is about to see to that.
fn say_already_shifted(remedy: LogLine?) {
  advice: LogLine = if remedy is some(step) { ". To shift it again, {step}" } else { "" }
  Log.line("idshift: this tree was already shifted, and wasn't looked at{advice}")
}

// A run that finds this shift's receipt, and no plan, only repeats the receipt's report.
fn repeat_from_receipt(log: Journal, target: Tree, shift: Shift, report: Str, settings: Settings) {
  target.check_not_half_shifted()
  check_still_shifted(target, shift, receipt_name())
  marks.take_off(target.folder, :survey)
  say_already_shifted("remove {receipt_name()}")
  io.write_stdout(report)

  // The journal's folder is new, or was left by a run that stopped, unless the operator uses it.
  if settings.discards_journal or log.find_stranger() is none { runs.discard(log) }
}

// Makes the plan durable, and the only record of the shift. Even one that was just read is saved
// again, since the run that wrote it may have ended before it was durable. If a power cut then lost
// it, shifted files would be surveyed afresh.
fn commit_to_plan(run: Run) {
  run.log.save_plan(run.plan)
  receipts.take_off(run.target.folder)
}

// A run that finds every subtree done only repeats the journal's report.
fn repeat_from_journal(run: Run, edit summary: Report, has_receipt: Bool) -> Outcome {
  run.add_left_alone(edit summary)
  if not summary.has_unmappable() and not summary.has_left_alone() {
    name = system.unquoted_line(run.log.name())
    record: LogLine = if has_receipt { "{receipt_name()} and {name}" } else { name }
    check_still_shifted(run.target, run.plan.shift, record)
  }

  commit_to_plan(run)
  say_already_shifted(if run.settings.discards_journal { none } else { "remove {run.log.name()}" })
  failures = run.finish_subtrees()  // No worker starts, but the mark may still be on.
  run.conclude(summary, failures)
}

// A fresh run and a resumed one go the same way, once they have a plan.
fn shift_unfinished(run: Run, edit summary: Report) -> Outcome {
  commit_to_plan(run)
  marks.put(run.target.folder, :shifting(run.log.inode, run.log.name()))
  reopening.reopen_stripped(run.log, run.target.folder, run.plan, :shift)
  failures = run.finish_subtrees()
  run.add_left_alone(edit summary)
  run.conclude(summary, failures)
}

pub fn shift_tree(named: Path, shift: Shift, subtree_size: Int, settings: Settings) -> Outcome {
  claim before pool.run(_, direction, _, subtree_count, _, _) {
    direction is :shift
      and last Journal.save_plan(_, plan) returned _
      and plan.shift == shift
      and plan.subtree_count == subtree_count
  }

  claim before find_or_make_plan { retire_if_undone returned _ }
  claim before Journal.retire_plan {
    find_or_make_plan never called
      or last Journal.save_plan(_, plan) returned _ and is_over(:shift, plan.subtree_count)
  }

  claim before Journal.save_plan(_, plan) { find_or_make_plan returned plan }
  claim before Journal.read_plan { Tree.check_no_mounts returned _ and Journal.lock returned _ }

  // A survey that workers may have acted on is never overwritten.
  claim before Journal.save_survey { Journal.read_plan returned none and pool.run never called }

  // The tree is marked while any worker runs. The mark comes off only if none failed, or none ran.
  claim before pool.run {
    (last marks.put(_, mark) returned _ and mark is :shifting(..))
      or any Journal.unfinished returned numbers { numbers.is_empty() }
  }

  claim before marks.take_off {
    (last pool.run returned failures and failures.is_empty())
      or Tree.check_not_half_shifted returned _ and pool.run never called
  }

  // A shift is called finished just if no subtree failed.
  claim if succeeds {
    (last pool.run returned failures
        and failures.is_empty() == (result is :complete | :with_exceptions))
      or was_discarded(shift) and result is :complete
  }

  // And it's called complete only if every file of every subtree maps, and none is left alone.
  claim if succeeds and result is :complete {
    was_discarded(shift)
      or last Journal.save_plan(_, plan) returned _
        and do_all_map(shift, plan.subtree_count)
        and is_none_left_alone(:shift, plan.subtree_count)
  }

  // With nothing left to do, neither a journal nor a receipt is enough to call it complete.
  claim if succeeds and result is :complete {
    was_top_seen_shifted(shift)
      or any Journal.unfinished(_, direction, _) returned numbers {
        direction is :shift and not numbers.is_empty()
      }
  }

  // A journal that has a plan is discarded only on request, once nothing is left to do or report.
  claim before Journal.discard {
    was_discarded(shift)
      or settings.discards_journal
        and last Journal.save_plan(_, plan) returned _
        and do_all_map(shift, plan.subtree_count)
        and is_over(:shift, plan.subtree_count)
  }

  claim if succeeds and settings.discards_journal {
    (result is :complete) == (Journal.discard returned _)
  }

  // A run that's stopped in its discard can be repeated with no harm.
  claim before Journal.discard {
    was_discarded(shift)
      or not shift.may_move_twice()
      or any receipts.put(_, job, _) returned true {
        job is :shift(tree, done) and done == shift and Tree.id returned tree
      }
  }

  check_not_journal(named)
  target = Tree.open(named)
  target.check_no_mounts()
  check_before_making_journal(target, shift)
  log = Journal.open_or_create(target.journal_path())
  _lock = log.lock()
  receipt = find_receipt(target, shift)
  if receipt is some(report) and log.read_plan() is none {
    repeat_from_receipt(log, target, shift, report, settings)
    return :complete
  }

  retire_if_undone(log, target)
  log.empty_if_retired()
  receipts.take_off(log.folder)  // An undo may have stopped while it was discarding this journal.
  plan = find_or_make_plan(log, target, shift, subtree_size)

  run = Run { direction: :shift, target, log, plan, settings }
  var summary = run.begin_report()
  if run.is_finished() {
    repeat_from_journal(run, edit summary, has_receipt: receipt is not none)
  } else {
    shift_unfinished(run, edit summary)
  }
}
