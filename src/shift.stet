// The steps of a shift.
import error
import file_details
import io
import system
import ./hard_links { HardLinks }
import ./journal { Journal, Plan }
import ./mapping { Shift }
import ./marks
import ./pool
import ./receipts
import ./reopening
import ./report { Report, shown_path }
import ./runs { Outcome }
import ./survey
import ./tree { Tree, check_not_journal, check_same_tree }

// Any other mappings would be applied on top of these, to the files that are already shifted.
fn check_same_shift(log: Journal, plan: Plan, target: Tree, shift: Shift) {
  if plan.shift == shift { return }

  Shift { users, groups } = plan.shift
  options = system.unquoted_line(
    "--from {users.from} --to {users.to} --from-groups {groups.from} --to-groups {groups.to}"
  )

  // A shift's last step is to take its mark off.
  if log.unfinished(:shift, plan.subtree_count).is_empty()
      and not marks.is_held(target.folder, log.inode) {
    fail error.other("this tree was shifted with {options}. To shift it again, remove {log.name()}")
  }

  fail error.other("this tree is partly shifted. Finish that first, with {options}")
}

fn check_nothing_shared(links: HardLinks, shift: Shift) {
  paths = links.shared_paths(shift)
  if paths.is_empty() { return }

  for path in paths {
    io.print_error("{shown_path(path)}: also has a name outside the tree")
  }

  fail error.other("files outside the tree would change. Replace those above with copies")
}

fn find_receipt(target: Tree, shift: Shift) -> Text? {
  receipts.find(target.folder, :shift(target.id(), shift))
}

// `record` names what says that the shift is complete. The tree may have been refilled since.
fn check_still_shifted(target: Tree, shift: Shift, record: LogLine) {
  top = file_details.metadata_of(target.folder)
  if shift.is_in_new_ranges(top.user, top.group) { return }

  reason: LogLine = "since its top's owner is outside the new ranges"
  fail error.other("this tree is no longer shifted, {reason}. To shift it afresh, remove {record}")
}

fn receipt_name() -> LogLine { "its attribute {receipts.attribute}" }

// A refusal mustn't leave a new journal, which could be in a half-shifted tree or where the real
// one belongs. The journal is looked for last, since another run on this tree may make it, and its
// mark, meanwhile.
fn check_before_making_journal(target: Tree, shift: Shift) {
  {
    target.check_not_half_shifted()
    target.check_no_shift_above()
    if find_receipt(target, shift) is not none {
      check_still_shifted(target, shift, receipt_name())
    }
  } catch e {
    if not io.exists(target.journal_path()) { fail e }
  }
}

// Returns the number of subtrees. The tree is marked before any other mark is looked for, so that
// of two runs that begin at once on nested trees, at least one sees the other.
fn survey_tree(log: Journal, target: Tree, shift: Shift, subtree_size: Int) -> Size {
  claim before survey.split(_, _, _) {
    marks.put returned _ and after marks.put returned _ { Tree.check_no_shift_above returned _ }
  }

  marks.put(target.folder, :surveying)
  target.check_no_shift_above()
  log.check_trusted()  // Until the mark was on, a shift above could have given the journal away.
  log.save_survey(add => {
    check_nothing_shared(survey.split(target.folder, subtree_size, add), shift)
  }) catch survey.MarkedFolder(inner) {
    fail inner.mark.refusal("{target.path}/{inner.path}")
  }
}

// A tree is surveyed only while it has no plan, which is before any worker has started.
fn find_or_make_plan(log: Journal, target: Tree, shift: Shift, subtree_size: Int) -> Plan {
  claim before survey.split(_, _, _) {
    Journal.read_plan returned none
      and Tree.check_journal_will_last returned _
      and Tree.check_not_half_shifted returned _
  }

  claim if succeeds { result.shift == shift and Tree.id returned result.tree }

  // A plan that's there is never replaced by another.
  claim if succeeds {
    every Journal.read_plan returned found { found is none or found == result }
  }

  if log.read_plan() is some(plan) {
    check_same_tree(log, plan, target)
    check_same_shift(log, plan, target, shift)
    return plan
  }

  target.check_journal_will_last()
  target.check_not_half_shifted()
  subtree_count = survey_tree(log, target, shift, subtree_size) catch e {
    marks.take_off(target.folder, log.inode)
    fail e
  }

  Plan { tree: target.id(), shift, subtree_count }
}

// Whether this many subtrees have been read from the journal, and all of their files map.
spec fn do_all_map(shift: Shift, subtree_count: Int) -> Bool {
  every number in 0..subtree_count {
    any Journal.read_subtree(_, asked) returned subtree {
      asked == number and every record in subtree.records {
        shift.new_owner(record.owner) is not none
          and if record.lists is some(lists) { lists.shifted(shift) is not none }
      }
    }
  }
}

inline fn add_left_alone(edit summary: Report, log: Journal, subtree_count: Size) {
  for number in 0..subtree_count {
    invariant summary.has_left_alone() or runs.is_none_left_alone(:shift, number)

    summary.add_left_alone(log.read_left_alone(:shift, number))
  }
}

// Refuses a shift once an undo has begun, unless that has given every file back.
fn retire_if_undone(log: Journal, target: Tree) {
  claim if succeeds {
    Journal.read_plan returned none
      or Journal.read_undo returned none
      or Journal.retire_plan returned _
  }

  // The only record of the original owners is never given up while a file may still need it.
  claim before Journal.retire_plan {
    last Journal.read_plan returned some(plan)
      and (every number in 0..plan.subtree_count {
        Journal.is_done(_, :undo, number) returned true
      })
      and runs.is_none_left_alone(:undo, plan.subtree_count)
  }

  plan = log.read_plan() else return
  if log.read_undo() is none { return }
  check_same_tree(log, plan, target)

  // An undo's last step is to take its mark off.
  if not log.unfinished(:undo, plan.subtree_count).is_empty()
      or marks.is_held(target.folder, log.inode) {
    fail error.other("this tree is partly undone. Run `undo` to finish that first")
  }

  for number in 0..plan.subtree_count {
    invariant runs.is_none_left_alone(:undo, number)

    if not log.read_left_alone(:undo, number).paths.is_empty() {
      advice: LogLine = "To shift it again, remove {log.name()} first"
      fail error.other("files that this tree's undo left alone may still be shifted. {advice}")
    }
  }

  // A refusal mustn't empty a journal that's part of a half-shifted tree.
  target.check_not_half_shifted()
  target.check_no_shift_above()
  log.retire_plan()
}

// With neither a journal nor a receipt, a run that's stopped now would be repeated from its survey.
fn leave_receipt(log: Journal, target: Tree, shift: Shift, report: Str) {
  if not receipts.put(target.folder, :shift(target.id(), shift), report)
      and shift.may_move_twice() {
    reason: LogLine = "the tree's top can't keep the attribute that would stop a second shift"
    fail error.other("the journal {log.name()} couldn't be removed: {reason}")
  }
}

// Whether the journal has no plan, and this shift's own receipt says that it's complete.
spec fn was_discarded(shift: Shift) -> Bool {
  last Journal.read_plan returned none
    and pool.run never called
    and any receipts.find(_, job) returned some(_) {
      job is :shift(tree, done) and done == shift and Tree.id returned tree
    }
}

// Whether the tree's top has been seen to have a user and a group in this shift's new ranges.
spec fn was_top_seen_shifted(shift: Shift) -> Bool {
  any file_details.metadata_of<io.Folder>(seen) returned top {
    (any Tree.open returned target { seen.name == target.folder.name })
      and (any range in shift.users.to.ranges { 0 <= top.user - range.start < range.count })
      and any range in shift.groups.to.ranges { 0 <= top.group - range.start < range.count }
  }
}

// For a shift that has a receipt and no plan.
fn repeat_report(target: Tree, shift: Shift, report: Str) {
  target.check_not_half_shifted()
  check_still_shifted(target, shift, receipt_name())
  marks.take_off(target.folder, none)
  advice: LogLine = "To shift it again, remove {receipt_name()}"
  Log.line("idshift: this tree was already shifted, and wasn't looked at. {advice}")
  io.write_stdout(report)
}

pub fn shift_tree(
  named: Path,
  shift: Shift,
  max_workers: Int,
  subtree_size: Int,
  accepts_changes: Bool,
  discards_journal: Bool,
) -> Outcome {
  claim before pool.run(_, direction, _, subtree_count, _, _) {
    direction is :shift
      and last Journal.save_plan(_, plan) returned _
      and plan.shift == shift
      and plan.subtree_count == subtree_count
  }

  claim before find_or_make_plan { retire_if_undone returned _ }
  claim before Journal.retire_plan {
    find_or_make_plan never called
      or last Journal.save_plan(_, plan) returned _ and runs.is_over(:shift, plan.subtree_count)
  }

  claim before Journal.save_plan(_, plan) { find_or_make_plan returned plan }
  claim before Journal.read_plan { Tree.check_no_mounts returned _ and Journal.lock returned _ }

  // A survey that workers may have acted on is never overwritten.
  claim before Journal.save_survey { Journal.read_plan returned none and pool.run never called }

  // The tree is marked while any worker runs. The mark comes off only if none failed, or none ran.
  claim before pool.run {
    (last marks.put(_, mark) returned _ and mark is :shifting(..))
      or any Journal.unfinished returned numbers { numbers.is_empty() }
  }

  claim before marks.take_off {
    (last pool.run returned failures and failures.is_empty())
      or Tree.check_not_half_shifted returned _ and pool.run never called
  }

  // A shift is called finished just if no subtree failed.
  claim if succeeds {
    (last pool.run returned failures
        and failures.is_empty() == (result is :complete | :with_exceptions))
      or was_discarded(shift) and result is :complete
  }

  // And it's called complete only if every file of every subtree maps, and none is left alone.
  claim if succeeds and result is :complete {
    was_discarded(shift)
      or last Journal.save_plan(_, plan) returned _
        and do_all_map(shift, plan.subtree_count)
        and runs.is_none_left_alone(:shift, plan.subtree_count)
  }

  // With nothing left to do, neither a journal nor a receipt is enough to call it complete.
  claim if succeeds and result is :complete {
    was_top_seen_shifted(shift)
      or any Journal.unfinished(_, direction, _) returned numbers {
        direction is :shift and not numbers.is_empty()
      }
  }

  // A journal that has a plan is discarded only on request, once nothing is left to do or report.
  claim before Journal.discard {
    was_discarded(shift)
      or discards_journal
        and last Journal.save_plan(_, plan) returned _
        and do_all_map(shift, plan.subtree_count)
        and runs.is_over(:shift, plan.subtree_count)
  }

  claim if succeeds and discards_journal { (result is :complete) == (Journal.discard returned _) }

  // A run that's stopped in its discard can be repeated with no harm.
  claim before Journal.discard {
    was_discarded(shift)
      or not shift.may_move_twice()
      or any receipts.put(_, job, _) returned true {
        job is :shift(tree, done) and done == shift and Tree.id returned tree
      }
  }

  check_not_journal(named)
  target = Tree.open(named)
  target.check_no_mounts()
  check_before_making_journal(target, shift)
  log = Journal.open_or_create(target.journal_path())
  _lock = log.lock()
  receipt = find_receipt(target, shift)
  if receipt is some(report) and log.read_plan() is none {
    repeat_report(target, shift, report)

    // The journal's folder is new, or was left by a run that stopped, unless the operator uses it.
    if discards_journal or log.find_stranger() is none { runs.discard(log) }
    return :complete
  }

  retire_if_undone(log, target)
  log.empty_if_retired()
  receipts.take_off(log.folder)  // An undo may have stopped while it was discarding this journal.
  plan = find_or_make_plan(log, target, shift, subtree_size)
  var summary = Report.new(shift)
  for number in 0..plan.subtree_count {
    invariant summary.has_unmappable() or do_all_map(shift, number)

    summary.add_subtree(log.read_subtree(number))
  }

  is_finished = log.unfinished(:shift, plan.subtree_count).is_empty()
  if is_finished { add_left_alone(edit summary, log, plan.subtree_count) }
  if is_finished and not summary.has_unmappable() and not summary.has_left_alone() {
    name = system.unquoted_line(log.name())
    record: LogLine = if receipt is none { name } else { "{receipt_name()} and {name}" }
    check_still_shifted(target, shift, record)
  }

  // Even a plan that was just read is saved again, since the run that wrote it may have ended
  // before it was durable. If a power cut then lost it, shifted files would be surveyed afresh.
  log.save_plan(plan)
  receipts.take_off(target.folder)
  if not is_finished {
    marks.put(target.folder, :shifting(log.inode, log.name()))
    reopening.reopen_stripped(log, target.folder, plan, :shift)
  } else if discards_journal {
    Log.line("idshift: this tree was already shifted, and wasn't looked at")
  } else {
    advice: LogLine = "To shift it again, remove {log.name()}"
    Log.line("idshift: this tree was already shifted, and wasn't looked at. {advice}")
  }

  failures = pool.run(log, :shift, target.path, plan.subtree_count, max_workers, accepts_changes)
  if failures.is_empty() { marks.take_off(target.folder, log.inode) }
  if not is_finished { add_left_alone(edit summary, log, plan.subtree_count) }

  report = summary.text(failures)
  io.write_stdout(report)
  if not failures.is_empty() or summary.has_unmappable() or summary.has_left_alone() {
    if discards_journal { runs.say_journal_kept(log) }
    return if failures.is_empty() { :with_exceptions } else { :unfinished }
  }

  if discards_journal {
    leave_receipt(log, target, shift, report)
    runs.discard(log)
  }

  :complete
}
