// These tests run the real main, and its real workers, on a simulated machine.
import file_details
import io
import system
import server/scenarios {
  main_host, power_loss, read_file, run_command, start_command, wait, write_file,
}
import ./capabilities { WithCapabilities }
import ./helpers { mode_at, process_status }
import ./model { Node, mixed_mappings }
import ./scenes/support/interruptions {
  Interruption, Operation, interrupt_anywhere, interrupt_run, max_operations,
}
import ./scenes/support/machine { expect_refusal, on_disk, owner, set_mounts, sync_tree_disk }
import ./scenes/support/mixed_tree {
  MixedOperation, Nodes, expect_next_run_to_match, expect_next_undo_to_match, mappable_list,
  max_mixed_operations, mixed_command, mixed_files, with_model_tree,
}
import ./scenes/support/small_tree {
  accepting_command, accepting_undo, all_done, all_undone, command_for, expect_next_run_to_finish,
  expect_shifted_by, expect_undo_refused, finish_shift, same_ids, shift_command, undo_command,
  undone_leaving, with_tree,
}

// Stands in for the system's sync program. That works where std declines to, but in a run with the
// fault `unsupported`, nothing can sync the whole simulated disk, so there this does nothing.
fn sync_program() -> u8 {
  folder = io.Folder.open_to_edit("tree") catch _ { return 1 }
  if FileControl.sync_filesystem(folder.handle) is :done | :failed(:invalid) { 0 } else { 1 }
}

// The simulated disk has no capabilities or access control lists, unless they're imitated.
pub type Attributes = plain | imitated

fn run_idshift(attributes: Attributes) -> u8 {
  match attributes {
    :plain => main()
    :imitated => with FileInfo = WithCapabilities {}, FileControl = WithCapabilities {} { main() }
  }
}

pub fn with_machine(attributes: Attributes, scene: fn()) {
  scenarios.run(
    () => run_idshift(attributes),
    autostart: false,
    other_programs: name => if name == "sync" { sync_program() } else { run_idshift(attributes) },
    () => {
      set_mounts(["/", "/proc"])
      write_file("/proc/self/status", process_status())
      scene()
    },
  )
}

test "a mistake in the command changes nothing" with scenarios {
  with_tree(() => {
    expect_refusal("shift tree --from 0:100", "--to")
    expect_refusal("shift tree --from 0 --to 10:100", "START:COUNT")
    expect_refusal("shift tree --from 0:9,9:9 --to 10:9,18:9", "overlap")
    expect_refusal("{shift_command} --to-groups 10:9,18:9", "overlap")
    expect_refusal("shift tree --from 0:9 --to 9:9 -j 0", "at least 1")
    expect_refusal("shift nowhere --from 0:9 --to 9:9", "no such file or folder")
    expect_refusal("shift tree/usr/su --from 0:9 --to 9:9", "folder")
    expect_refusal("shift / --from 0:9 --to 9:9", "no place beside it")
    on_disk(() => file_details.make_symlink("tree", "alias"))
    expect_refusal("shift alias --from 0:9 --to 9:9", "symbolic link")
    on_disk(() => file_details.make_symlink("/here", "tree/up"))
    expect_refusal("shift tree/up/tree --from 0:9 --to 9:9", "access is denied")
    expect_refusal("worker tree 0", "no such file or folder")
    expect_shifted_by(0)
  })
}

test "a refused command says what's wrong with it" with scenarios {
  with_tree(() => {
    write_file("rootfs/etc/passwd", "root\n")
    expect_refusal("shift rootfs --from 0:10,10:10 --to 100:10,109:10", "overlap")
    expect_refusal("shift rootfs --from 1:4294967295 --to 0:4294967295", "4294967294")
    expect_refusal("shift rootfs {same_ids} --workers 0", "at least 1")
    expect_refusal("shift nowhere {same_ids}", "no such file or folder")
  })
}

test "ranges aren't dropped because their option was given twice" with scenarios {
  with_tree(() => {
    option = each("--from", "--to", "--from-groups", "--to-groups")
    command = "shift tree --from 0:100 --to 10:100 --from-groups 0:100 --to-groups 10:100"
    expect_refusal("{command} {option} 1:100", "{option} was given twice")
    expect_shifted_by(0)
  })
}

test "a link's new owner is durable even where std won't sync the file system" with scenarios {
  with_tree(() => {
    FileControl.sync_filesystem.answer_next(:failed(:invalid))
    expect run_command("shift tree --from 0:100 --to 10:100").exit_code == 0
    power_loss()
    expect_shifted_by(10)
  })
}

test "whatever fails, the next run leaves every file shifted once" with scenarios {
  set_time_limit(120s)
  with_tree(() => {
    ending = simulate(() => run_command(shift_command))
    if ending.exit_code == 0 { expect_shifted_by(10) }
    expect_next_run_to_finish()
  })
}

test "a run can be interrupted at any of its file operations" with scenarios {
  set_time_limit(120s)
  with_tree(() => {
    interrupt_anywhere(shift_command, max_operations)
    expect_next_run_to_finish()
  })
}

// A kill can leave a plan that's visible but not durable, and on another disk than the tree, no
// worker's sync saves it.
test "a power cut as a resumed run begins its changes doesn't lose the plan" with scenarios {
  set_time_limit(120s)
  run_as_written()
  with_tree(() => {
    main_host().edit_disk(disk => disk.mount("tree"))
    interrupt_anywhere(shift_command, max_operations, ways: [:kill])

    _ = start_command(shift_command)
    while owner("tree/etc") == "0:0" { wait(1ms) }
    sync_tree_disk()
    power_loss()
    expect_next_run_to_finish()
  })
}

test "every file is shifted once across many interruptions" (
  interruptions: [(Operation, Interruption); 5],
) with scenarios {
  set_time_limit(120s)
  with_tree(() => {
    for (operation, how) in interruptions { _ = interrupt_run(operation, how, shift_command) }
    expect_next_run_to_finish()
  })
}

test "a mixed tree's shift can be interrupted at any of its file operations" with scenarios {
  set_time_limit(120s)
  with_model_tree(mixed_files, model => {
    interrupt_anywhere(mixed_command, max_mixed_operations)
    expect_next_run_to_match(model)
  })
}

test "any tree ends up as the model says, across many interruptions" (
  nodes: Nodes,
  interruptions: [(MixedOperation, Interruption); 4],
) with scenarios {
  set_time_limit(120s)
  with_model_tree(nodes, model => {
    for (operation, how) in interruptions {
      _ = interrupt_run(operation, how, mixed_command)
      on_disk(() => model.expect_no_harm())
    }

    expect_next_run_to_match(model)
  })
}

// Under the fault `unsupported`, `sync_program` says that it has synced and hasn't, which no
// program could tell. Links and pipes depend on it, so they're left to the next test, where it
// works.
test "whatever fails, a mixed tree ends up as the model says" with scenarios {
  set_time_limit(120s)
  with_model_tree(mixed_files.filter(node => node.form is not :link | :pipe), model => {
    ending = simulate(() => run_command(mixed_command))
    if ending.exit_code is 0 | 3 { on_disk(() => model.expect_shifted()) }
    expect_next_run_to_match(model)
  })
}

test "a mixed tree's shift is durable even where std won't sync the file system" with scenarios {
  with_model_tree(mixed_files, model => {
    FileControl.sync_filesystem.answer_next(:failed(:invalid))
    expect run_command("shift tree {mixed_mappings}").exit_code == 3
    power_loss()
    on_disk(() => model.expect_shifted())
  })
}

test "a mistake in an undo's command changes nothing" with scenarios {
  with_tree(() => {
    finish_shift()
    expect_refusal("undo tree --from 10:100 --to 0:100", "--from")
    expect_refusal("undo tree --workers 0", "at least 1")
    expect_refusal("{accepting_undo} --accept-changes", "--accept-changes was given twice")
    on_disk(() => file_details.make_symlink("tree", "alias"))
    expect_refusal("undo alias", "symbolic link")
    expect_shifted_by(10)
  })
}

test "wherever a shift stopped, it's undone or there's nothing to undo, and no mark stays"
    with scenarios {
  set_time_limit(120s)
  with_tree(() => {
    interrupt_anywhere(shift_command, max_operations)
    if read_file("tree.idshift/plan") is none {
      expect_refusal(undo_command, "nothing to undo")
    } else {
      expect run_command(undo_command) == undone_leaving([])
    }

    power_loss()
    expect_shifted_by(0)
    expect run_command(command_for("tree/etc")).exit_code == 0
  })
}

// Enough for that shift to save its own plan, after which it's like any other.
const max_later_operations = 260

test "the shift after an undo can be interrupted anywhere, and then finished or undone"
    with scenarios {
  set_time_limit(120s)
  with_tree(() => {
    finish_shift()
    expect run_command(undo_command) == undone_leaving([])

    later = shift_command.replace("--to 10:", "--to 20:")
    operation = each(1..=max_later_operations)
    _ = interrupt_run(operation, each(Interruption.all), later)
    if operation == max_later_operations {
      expect read_file("tree.idshift/plan") is not none and read_file("tree.idshift/undo") is none
    }

    if each(true, false) {
      ending = run_command(later)
      expect ending.exit_code == 0 and ending.stdout == all_done
      expect_shifted_by(20)
    }

    if read_file("tree.idshift/plan") is none {
      expect_refusal(undo_command, "nothing to undo")
    } else {
      expect run_command(undo_command).stdout == all_undone
    }

    expect_shifted_by(0)
  })
}

const max_undo_operations = 1100

type UndoOperation = Int where 1 <= it <= max_undo_operations

test "a mixed tree's undo can be interrupted at any of its file operations" with scenarios {
  set_time_limit(120s)
  with_model_tree(mixed_files, model => {
    expect run_command(mixed_command).exit_code == 3
    interrupt_anywhere(undo_command, max_undo_operations)
    expect_next_undo_to_match(model)
  })
}

test "any tree ends up as it began, however its shift and its undo were interrupted" (
  nodes: Nodes,
  of_shift: [(MixedOperation, Interruption); 2],
  of_undo: [(UndoOperation, Interruption); 3],
) with scenarios {
  set_time_limit(120s)
  with_model_tree(nodes, model => {
    for (operation, how) in of_shift { _ = interrupt_run(operation, how, mixed_command) }
    for (operation, how) in of_undo {
      _ = interrupt_run(operation, how, undo_command)
      on_disk(() => model.expect_no_harm())
    }

    if read_file("tree.idshift/plan") is not none { return expect_next_undo_to_match(model) }
    expect_refusal(undo_command, "nothing to undo")
    on_disk(() => model.expect_untouched())
  })
}

// Links and pipes are left out as they are for a shift, and the test above has them.
test "whatever fails in an undo, a mixed tree ends up as it began" with scenarios {
  set_time_limit(120s)
  with_model_tree(mixed_files.filter(node => node.form is not :link | :pipe), model => {
    expect run_command(mixed_command).exit_code == 3
    ending = simulate(() => run_command(undo_command))
    if ending.exit_code == 0 { on_disk(() => model.expect_untouched()) }
    expect_next_undo_to_match(model)
  })
}

// The tests from here on are about privileged files whose names change after an interruption.
const twice_named: List<Node> = [
  Node { form: :set_id, user: 5, group: 1, place: :bin, second_place: :usr, access: mappable_list },
  Node { form: :capable(5), user: 0, group: 5, place: :bin, second_place: :usr },
]

type Meddling = removed | replaced | rewritten | moved | both_moved

// Returns the file's names afterwards.
fn meddle(meddling: Meddling, name: Str, other: Str) -> List<Text> {
  tree = io.Folder.open_to_edit("tree")
  match meddling {
    :removed | :replaced => {
      tree.remove(name)
      if meddling is :replaced { tree.save(name, "") }
      [other]
    }
    :rewritten => {
      io.open_to_write(system.any_path("tree/{name}")).add("exec sh\n")
      [name, other]
    }
    :moved => {
      tree.rename(name, "{other}-moved")
      ["{other}-moved", other]
    }
    :both_moved => {
      for path in [name, other] { tree.rename(path, "{path}-moved") }
      ["{name}-moved", "{other}-moved"]
    }
  }
}

const max_twice_named_operations = 600

test "wherever a run stops, and whatever becomes of a name, the others are whole or listed"
    with scenarios {
  set_time_limit(120s)
  with_model_tree(twice_named, model => {
    command = each(mixed_command, undo_command)
    if command == undo_command { expect run_command(mixed_command).exit_code == 0 }
    interrupted = command.replace("-j 2", each("-j 1", "-j 2"))
    interrupt_anywhere(interrupted, max_twice_named_operations, ways: [:kill])

    stripped = [0, 1].filter(number => on_disk(() => model.is_stripped("./usr/bin/{number}")))
    if stripped.is_empty() { return }

    number = each(stripped)
    (first, second) = ("usr/bin/{number}", "usr/{number}-again")
    (name, other) = each((first, second), (second, first))
    meddling = each(Meddling.all)
    names = on_disk(() => meddle(meddling, name, other))
    sync_tree_disk()

    ending = run_command("{command} --accept-changes")
    power_loss()

    // A change in a finished subtree needn't be noticed.
    expect ending.exit_code == if ending.stdout.contains("left alone: ") { 3 } else { 0 }
    expect run_command(command).stdout == ending.stdout
    for path in names {
      if not ending.stdout.contains("left alone: ./{path}\n") {
        on_disk(() => model.expect_finished("./{first}", "./{path}", command == undo_command))
      }
    }

    if meddling is :rewritten { expect on_disk(() => model.is_stripped("./{first}")) }
  })
}

// Leaves the tree as if this command's worker for usr was killed at su, and that name then removed.
fn strip_and_remove_su(command: Str) {
  if command == accepting_undo { finish_shift() }
  entry = if command == accepting_undo { "undone-2" } else { "done-2" }
  expect run_command(command).exit_code == 0
  on_disk(() => {
    io.remove(system.any_path("tree.idshift/{entry}"))
    file_details.chmod("tree/usr/su", 0o755)
    io.remove("tree/usr/su")
  })

  sync_tree_disk()
}

test "a run that reopens a subtree can be interrupted anywhere, and reopens no other"
    with scenarios {
  set_time_limit(120s)
  with_tree(() => {
    command = each(accepting_command, accepting_undo)
    strip_and_remove_su(command)
    write_file("tree/etc/unnoticed", "")
    interrupt_anywhere(command, max_operations)

    ending = run_command(command)
    expect ending.exit_code == 3 and ending.stdout.starts_with("left alone: ./usr/su\n10 files")
    power_loss()
    expect on_disk(() => mode_at("tree/home/su")) == 0o4755
  })
}

test "an undo checks a reopened subtree for names outside the tree" with scenarios {
  with_tree(() => {
    strip_and_remove_su(accepting_undo)
    on_disk(() => file_details.make_hard_link("tree/home/su", "su"))
    expect_undo_refused(accepting_undo, ["home/su"])
    expect on_disk(() => mode_at("su")) == 0o755
  })
}
