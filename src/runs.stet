// What a run of a shift and a run of an undo have in common.
import error
import io
import ./journal { Journal }
import ./mapping { Direction }

pub table Outcome   | exit_code: u8 {
  complete          | 0
  unfinished        | 1
  could_not_proceed | 2
  with_exceptions   | 3
}

// Whether the journal has been found to leave nothing alone in this many subtrees.
pub spec fn is_none_left_alone(direction: Direction, subtree_count: Int) -> Bool {
  every number in 0..subtree_count {
    any Journal.read_left_alone(_, whose, asked) returned left {
      whose == direction and asked == number and left.paths.is_empty()
    }
  }
}

// Whether no subtree is still to be done, and the run has printed its report.
pub spec fn is_over(direction: Direction, subtree_count: Int) -> Bool {
  (every number in 0..subtree_count { journal.is_journaled(direction, number) })
    and is_none_left_alone(direction, subtree_count)
    and io.write_stdout returned _
}

pub fn say_journal_kept(log: Journal) { Log.line("idshift: journal kept at {log.name()}") }

pub fn discard(log: Journal) {
  log.discard() catch e { fail error.other("the journal couldn't be removed: {e}") }
}
