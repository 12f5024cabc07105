// The names of the files in a journal's folder. A run may remove any regular file that has one of
// them, so README.md lists them for the operator.
import file_trees
import ./mapping { Direction }

// The part of the work that saves a file. An undo begins by removing any files of its own stage,
// and a file of a shift's or an undo's shows that the journal once had a plan.
pub type Stage = survey | shift | undo | emptying

// A file's name is its kind's stem, followed by a number if the kind is numbered.
pub table FileKind | stem: Str    | is_numbered: Bool | stage: Stage {
  // The survey of one subtree.
  subtree          | "subtree-"   | true              | :survey
  // The mappings and the number of subtrees, saved once the whole survey is durable.
  plan             | "plan"       | false             | :survey
  // The files of one subtree that are left alone, if there are any, saved by its worker.
  left             | "left-"      | true              | :shift
  // Saved empty once a subtree's worker has exited successfully, and removed if it's reopened.
  done             | "done-"      | true              | :shift
  // Saved as an undo begins, after which every worker is the undo's.
  undo             | "undo"       | false             | :undo
  // These two are to an undo what `left` and `done` are to a shift.
  undo_left        | "undo-left-" | true              | :undo
  undone           | "undone-"    | true              | :undo
  // Saved empty before an undo's worker may drop the privileges of the inode with this number.
  undo_at          | "undo-at-"   | true              | :undo
  // The plan, while a discard or the shift that follows an undo empties the journal.
  retired          | "retired"    | false             | :emptying
}

pub fn FileKind.numbered(self, number: Int) -> Text { "{@stem}{number}" }

pub fn left_file(direction: Direction, number: Int) -> Text {
  match direction {
    :shift => FileKind.left.numbered(number)
    :undo => FileKind.undo_left.numbered(number)
  }
}

pub fn done_file(direction: Direction, number: Int) -> Text {
  match direction {
    :shift => FileKind.done.numbered(number)
    :undo => FileKind.undone.numbered(number)
  }
}

// A number has no sign or leading zero.
fn FileKind.is_kind_of(self, name: Str) -> Bool {
  rest = name.strip_prefix(@stem) else return false
  if not @is_numbered { return rest.is_empty() }
  rest.to_int() is some(number) and number >= 0 and rest == "{number}"
}

// Returns none unless a run could have saved a file under this name.
pub fn stage_of(name: Str) -> Stage? {
  FileKind.all.first_where(kind => kind.is_kind_of(name))?.stage
}

// Whether a run could have made a file of this name. A save that it didn't finish leaves
// .NAME.HEX.saving~ behind.
pub fn is_own_name(name: Str) -> Bool {
  stage_of(name) is not none
    or file_trees.is_unfinished(name)
      and stage_of(name.trim_prefix(".").cut_last('.').0.cut_last('.').0) is not none
}
