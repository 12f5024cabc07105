// The tree of ten files that most scenarios use, the commands for it, and what they should print.
import file_details
import system
import server/scenarios {
  CommandResult, current_failure, power_loss, read_file, run_command, write_file,
}
import /src/helpers { mode_at }
import /src/main { with_machine }
import ./machine { on_disk, owner, owners, sync_tree_disk }

// The mappings overlap, so a second shift would show. The tree makes four subtrees.
pub const shift_command = "shift tree --from 0:100 --to 10:100 --subtree-size 3 -j 2"
pub const accepting_command = "{shift_command} --accept-changes"
pub const discarding_shift = "{shift_command} --discard-journal"

pub const undo_command = "undo tree -j 2"
pub const accepting_undo = "{undo_command} --accept-changes"
pub const discarding_undo = "{undo_command} --discard-journal"

pub const same_ids = "--from 0:4294967295 --to 0:4294967295"

pub fn command_for(tree: Str) -> Text { shift_command.replace("shift tree", "shift {tree}") }

pub const all_done = "10 files, 0 unmappable; 4 subtrees, 0 failed\n"
pub const all_undone = "10 files, 0 left alone; 4 subtrees, 0 failed\n"

pub const shifted_before = "idshift: this tree was already shifted, and wasn't looked at"
pub const already_shifted = "{shifted_before}. To shift it again, remove /here/tree.idshift\n"

pub const has_receipt =
  "{shifted_before}. To shift it again, remove its attribute user.idshift.receipt\n"

pub const already_undone =
  "idshift: this tree's shift was already undone, and the tree wasn't looked at\n"

pub const journal_kept = "idshift: journal kept at /here/tree.idshift\n"

pub table Work | done_prefix: Str | warning: Str {
  shift        | "done-"          | already_shifted
  undo         | "undone-"        | already_undone
}

// What the next run should say on standard error: whether the journal leaves it nothing to do.
pub fn next_warning(work: Work, subtree_count: Int) -> Str {
  is_done = every number in 0..subtree_count {
    read_file("tree.idshift/{work.done_prefix}{number}") is not none
  }

  if is_done { work.warning } else { "" }
}

// The report and the exit code of an undo that has finished.
pub fn undone_leaving(paths: [Text]) -> CommandResult {
  lines = paths.sorted().map(path => "left alone: ./{path}\n").join("")
  CommandResult {
    exit_code: if paths.is_empty() { 0 } else { 3 },
    stdout: "{lines}10 files, {paths.size} left alone; 4 subtrees, 0 failed\n",
  }
}

const files: List<(Text, u16, u16)> = [
  ("etc/hosts", 0, 0),
  ("etc/shadow", 0, 42),
  ("home/note", 95, 5),
  ("usr/su", 1, 1),
]

pub fn make_tree() {
  for (name, user, group) in files {
    path = system.any_path("tree/{name}")
    write_file("tree/{name}", name)
    on_disk(() => file_details.chown(path, user, group))
  }

  on_disk(() => {
    file_details.chmod("tree/usr/su", 0o4755)
    file_details.make_hard_link("tree/usr/su", "tree/home/su")
    file_details.make_symlink("su", "tree/usr/link")
  })

  sync_tree_disk()
}

pub fn with_tree(scene: fn()) {
  with_machine(:plain, () => {
    make_tree()
    scene()
  })
}

pub fn finish_shift() {
  expect run_command(shift_command) == CommandResult { stdout: all_done }
}

// Runs the command while one file can't be given away.
pub fn run_with_a_failure() -> CommandResult {
  FileControl.chown_in.answer_next(:failed(:denied))
  run_command(shift_command.replace("-j 2", "-j 1"))
}

// Shifts all of the tree, or all but the folder etc.
pub fn shift_some_or_all() {
  if each(true, false) { finish_shift() } else { expect run_with_a_failure().exit_code == 1 }
}

// Leaves a plan, with nothing shifted and no subtree done.
pub fn plan_only() {
  for _ in 0..10 { FileControl.chown_in.answer_next(:failed(:denied)) }
  expect run_command(shift_command).stdout.ends_with("4 failed\n")
}

// Leaves the subtree etc unfinished, since one of its files couldn't be given back.
pub fn undo_with_a_failure() -> CommandResult {
  FileControl.chown_in.answer_next(:failed(:full))
  run_command(undo_command.replace("-j 2", "-j 1"))
}

// Checks that every user and group is this much more than it was at first.
pub fn expect_shifted_by(offset: Int) {
  for (name, user, group) in files {
    expect owner(system.any_path("tree/{name}")) == "{offset + user}:{offset + group}"
  }

  for name in ["", "/etc", "/home", "/usr"] {
    expect owner(system.any_path("tree{name}")) == "{offset}:{offset}"
  }

  expect on_disk(() => mode_at("tree/usr/su")) == 0o4755

  // A link depends on `sync_program` under this fault, so that case has a test of its own.
  if current_failure() is not some(:unsupported) {
    expect owner("tree/usr/link") == "{offset}:{offset}"
  }
}

// Runs the command once more, and checks that its work is complete and durable.
pub fn expect_next_run_to_finish() {
  stderr = next_warning(:shift, 4)
  expect run_command(shift_command) == CommandResult { stdout: all_done, stderr }
  power_loss()
  expect_shifted_by(10)
}

// Checks that an undo is refused, names just these files, and changes no owner.
pub fn expect_undo_refused(command: Str, paths: [Text]) {
  before = owners()
  ending = run_command(command)
  named = ending.stderr.cut_text("idshift: ").0.lines().map(line => copy line.cut(':').0)
  expect ending.exit_code == 2 and ending.stdout == "" and owners() == before
  expect named.sorted() == paths.sorted().map(path => "./{path}")
}
