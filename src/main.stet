// The command line of idshift.
import cli
import error
import exec
import io
import system
import unix
import ./journal { Journal }
import ./journal_files
import ./mapping { Mapping, Shift, Translation }
import ./marks
import ./pool
import ./receipts
import ./reopening
import ./runs { Outcome, Settings }
import ./shift
import ./shift_worker
import ./tree { Tree }
import ./undo
import ./undo_worker
import ./worker_command

// Shifts the owners of a tree's files from one ID mapping to another.
type Action =
  | shift(tree: cli.File, Options)     // shift a tree, or resume its shift
  | undo(tree: cli.File, UndoOptions)  // undo a tree's shift, or resume its undo
  // shift or undo one subtree (the other commands run this)
  | worker(tree: cli.File, subtree: Size, WorkerOptions)

type Positive = Int where it >= 1, "has to be at least 1"

data Options {
  from: Mapping,  // the old mapping, as START:COUNT[,START:COUNT...]
  to: Mapping,  // the new mapping, whose ranges match the old ones in order
  from_groups: Mapping?,  // the old mapping for groups, if it isn't --from
  to_groups: Mapping?,  // the new mapping for groups, if it isn't --to
  workers: Positive?,  // how many workers to run at once, if not one for each CPU
  subtree_size: Positive = 2000,  // how many files make a folder a subtree of its own
  accept_changes: Bool,  // list what has changed since the survey, instead of failing
  discard_journal: Bool,  // remove the journal if the run exits with 0, which rules out an undo
}

data UndoOptions {
  workers: Positive?,     // how many workers to run at once, if not one for each CPU
  accept_changes: Bool,   // leave alone what has changed since the survey, instead of refusing
  discard_journal: Bool,  // remove the journal if the run exits with 0
}

data WorkerOptions {
  accept_changes: Bool,  // journal what has changed since the survey, instead of failing
}

Action is cli.Cli
WorkerOptions is cli.Cli
UndoOptions is cli.Cli { workers as "-j --workers" }

Options is cli.Cli {
  from as "--from RANGES",
  to as "--to RANGES",
  from_groups as "--from-groups RANGES",
  to_groups as "--to-groups RANGES",
  workers as "-j --workers"
}

fn translation(from: Mapping, to: Mapping) -> Translation {
  Translation.between(from, to) else fail error.other("the new ranges {to} overlap")
}

fn Options.shift(self) -> Shift {
  claim if succeeds {
    result.users.from == @from
      and result.users.to == @to
      and result.groups.from == (@from_groups else @from)
      and result.groups.to == (@to_groups else @to)
  }

  Shift {
    users: translation(@from, @to),
    groups: translation(@from_groups else @from, @to_groups else @to),
  }
}

fn Options.settings(self) -> Settings {
  Settings {
    max_workers: @workers else Process.cpu_count(),
    accepts_changes: @accept_changes,
    discards_journal: @discard_journal,
  }
}

fn UndoOptions.settings(self) -> Settings {
  Settings {
    max_workers: @workers else Process.cpu_count(),
    accepts_changes: @accept_changes,
    discards_journal: @discard_journal,
  }
}

// std refuses a repeated option only if it takes a value.
fn check_flag_not_repeated() {
  arguments = Env.args()
  options_end = arguments.find_where(argument => argument == "--") else arguments.size
  for flag in ["--accept-changes", "--discard-journal"] {
    if arguments[..options_end].count(argument => argument == flag) > 1 {
      fail error.other("{system.unquoted_line(flag)} was given twice")
    }
  }
}

fn perform(action: Action) -> Outcome {
  claim if succeeds {
    shift.shift_tree returned result
      or undo.undo_tree returned result
      or worker_command.work_on_subtree returned result
  }

  check_flag_not_repeated()
  match action {
    :shift(tree, options) =>
      shift.shift_tree(tree.path(), options.shift(), options.subtree_size, options.settings())
    :undo(tree, options) => undo.undo_tree(tree.path(), options.settings())
    :worker(tree, subtree, options) =>
      worker_command.work_on_subtree(tree.path(), subtree, options.accept_changes)
  }
}

// However often a worker is run, it asks the system for the same owners: those that the saved
// mappings give to the saved survey's, or in an undo the survey's own. A file's present owner never
// enters into it.
claim before FileControl.chown_in(_, _, user, group) inside worker_command.work_on_subtree {
  last Journal.read_plan returned some(plan)
    and last Journal.read_subtree returned subtree
    and last Journal.read_undo returned begun
    and any record in subtree.records {
      if begun is none {
        plan.shift.maps_to(record.owner, user, group)
      } else {
        user == record.owner.user and group == record.owner.group
      }
    }
}

// No run removes a file that isn't named as one of the journal's own.
claim before io.Folder.remove(_, name) { journal_files.is_own_name(name) }

// A subtree that the pool has found done, or has journaled so, stays done for the rest of the run.
claim before Journal.reopen { pool.run never called }

// There's no other way to change the tree or the journal than those that have claims.
claim never uses files except [
  files.read,
  Tree.open,
  Journal.open_or_create,
  Journal.open,
  Journal.sync,
  Journal.begin_undo,
  Journal.retire_plan,
  Journal.empty_if_retired,
  Journal.lock,
  Journal.save_survey,
  Journal.save_plan,
  Journal.save_left_alone,
  Journal.mark_done,
  Journal.reopen,
  Journal.discard,
  marks.put,
  marks.take_off,
  receipts.put,
  receipts.take_off,
  exec.start,
  shift_worker.shift_subtree,
  undo_worker.restore_subtree,
]

claim never uses Journal.save_survey except [shift.shift_tree]
claim never uses Journal.save_plan except [shift.shift_tree]
claim never uses Journal.retire_plan except [shift.shift_tree, Journal.discard]
claim never uses Journal.discard except [shift.shift_tree, undo.undo_tree]
claim never uses Journal.begin_undo except [undo.undo_tree]
claim never uses Journal.save_left_alone except [worker_command.work_on_subtree, Journal.begin_undo]
claim never uses Journal.mark_done except [pool.run]
claim never uses Journal.reopen except [reopening.reopen_stripped]
claim never uses marks.put except [shift.shift_tree, undo.undo_tree]
claim never uses marks.take_off except [shift.shift_tree, undo.undo_tree]
claim never uses receipts.put except [shift.shift_tree, undo.undo_tree]
claim never uses receipts.take_off except [shift.shift_tree, undo.undo_tree]
claim never uses pool.run except [shift.shift_tree, undo.undo_tree]

fn main() -> u8 {
  // The exit codes that scripts rely on.
  claim every perform returned outcome {
    result == match outcome {
      :complete => 0
      :unfinished => 1
      :could_not_proceed => 2
      :with_exceptions => 3
    }
  }

  claim if perform failed _ { result == 2 }
  claim cli.read<Action> failed _ or perform called

  action = cli.read<Action>("idshift", reject_repeats: true) catch e { return cli.report(e) }
  outcome = perform(action) catch e {
    return io.report(Outcome.could_not_proceed.exit_code, "idshift: {e}")
  }

  outcome.exit_code
}
