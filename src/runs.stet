// What a run of a shift and a run of an undo have in common.
import error
import io
import system
import ./journal { Journal, Plan }
import ./mapping { Direction, Shift }
import ./marks
import ./pool { Failure }
import ./receipts
import ./report { Report }
import ./tree { Tree }

pub table Outcome   | exit_code: u8 {
  complete          | 0
  unfinished        | 1
  could_not_proceed | 2
  with_exceptions   | 3
}

// The options that both commands have.
pub data Settings { max_workers: Int, accepts_changes: Bool, discards_journal: Bool }

// A run that holds its journal's lock, and has found or made the plan.
pub data Run { direction: Direction, target: Tree, log: Journal, plan: Plan, settings: Settings }

// Whether this many subtrees have been read from the journal, and all of their files map.
pub spec fn do_all_map(shift: Shift, subtree_count: Int) -> Bool {
  every number in 0..subtree_count {
    any Journal.read_subtree(_, asked) returned subtree {
      asked == number and every record in subtree.records {
        shift.new_owner(record.owner) is not none
          and if record.lists is some(lists) { lists.shifted(shift) is not none }
      }
    }
  }
}

// Whether the journal has been found to leave nothing alone in this many subtrees.
pub spec fn is_none_left_alone(direction: Direction, subtree_count: Int) -> Bool {
  every number in 0..subtree_count {
    any Journal.read_left_alone(_, whose, asked) returned left {
      whose == direction and asked == number and left.paths.is_empty()
    }
  }
}

// Whether no subtree is still to be done, and the run has printed its report.
pub spec fn is_over(direction: Direction, subtree_count: Int) -> Bool {
  (every number in 0..subtree_count { journal.is_journaled(direction, number) })
    and is_none_left_alone(direction, subtree_count)
    and io.write_stdout returned _
}

// Whether the journal leaves this run no subtree to do.
pub fn Run.is_finished(self) -> Bool { @log.is_finished(@direction, @plan) }

// Returns a report that has every surveyed file, but not yet those that were left alone.
pub fn Run.begin_report(self) -> Report {
  var summary = Report.new(@plan.shift)
  for number in 0..@plan.subtree_count {
    invariant summary.has_unmappable() or do_all_map(@plan.shift, number)

    summary.add_subtree(@log.read_subtree(number))
  }

  summary
}

pub fn Run.add_left_alone(self, edit summary: Report) {
  for number in 0..@plan.subtree_count {
    invariant summary.has_left_alone() or is_none_left_alone(@direction, number)

    summary.add_left_alone(@log.read_left_alone(@direction, number))
  }
}

// Runs a worker for each unfinished subtree, and takes the mark off unless one fails.
pub fn Run.finish_subtrees(self) -> List<Failure> {
  Settings { max_workers, accepts_changes, .. } = @settings
  failures =
    pool.run(@log, @direction, @target.path, @plan.subtree_count, max_workers, accepts_changes)
  if failures.is_empty() { marks.take_off(@target.folder, :journal(@log.inode)) }
  failures
}

// A run that's stopped in its discard will be repeated. With no receipt either, a shift would then
// begin again from its survey, while a second undo does no harm.
fn Run.leave_receipt(self, report: Str) {
  match @direction {
    :shift => {
      is_kept = receipts.put(@target.folder, :shift(@target.id(), @plan.shift), report)
      if not is_kept and @plan.shift.may_move_twice() {
        reason: LogLine = "the tree's top can't keep the attribute that would stop a second shift"
        fail error.other("the journal {@log.name()} couldn't be removed: {reason}")
      }
    }
    :undo => _ = receipts.put(@log.folder, :undo, report)
  }
}

pub fn discard(log: Journal) {
  log.discard() catch e { fail error.other("the journal couldn't be removed: {e}") }
}

// Prints the report, and then discards the journal if that was asked for and the run is complete.
pub fn Run.conclude(self, summary: Report, failures: [Failure]) -> Outcome {
  (report, has_exceptions) = match @direction {
    :shift => (summary.text(failures), summary.has_unmappable() or summary.has_left_alone())
    :undo => (summary.undo_text(failures), summary.has_left_alone())
  }

  io.write_stdout(report)
  if not failures.is_empty() or has_exceptions {
    if @settings.discards_journal { Log.line("idshift: journal kept at {@log.name()}") }
    return if failures.is_empty() { :with_exceptions } else { :unfinished }
  }

  if @settings.discards_journal {
    @leave_receipt(report)
    discard(@log)
  }

  :complete
}
