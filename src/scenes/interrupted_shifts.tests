// A kill, a power cut or a failing disk in the middle of a shift.
import server/scenarios { main_host, power_loss, run_command, start_command, wait }
import /src/model { mixed_mappings }
import ./support/interruptions {
  Interruption, Operation, interrupt_anywhere, interrupt_run, max_operations,
}
import ./support/machine { on_disk, owner, sync_tree_disk }
import ./support/mixed_tree {
  MixedOperation, Nodes, expect_next_run_to_match, max_mixed_operations, mixed_command, mixed_files,
  with_model_tree,
}
import ./support/small_tree {
  expect_next_run_to_finish, expect_shifted_by, shift_command, with_tree,
}

test "a link's new owner is durable even where std won't sync the file system" with scenarios {
  with_tree(() => {
    FileControl.sync_filesystem.answer_next(:failed(:invalid))
    expect run_command("shift tree --from 0:100 --to 10:100").exit_code == 0
    power_loss()
    expect_shifted_by(10)
  })
}

test "whatever fails, the next run leaves every file shifted once" with scenarios {
  set_time_limit(120s)
  with_tree(() => {
    ending = simulate(() => run_command(shift_command))
    if ending.exit_code == 0 { expect_shifted_by(10) }
    expect_next_run_to_finish()
  })
}

test "a run can be interrupted at any of its file operations" with scenarios {
  set_time_limit(120s)
  with_tree(() => {
    interrupt_anywhere(shift_command, max_operations)
    expect_next_run_to_finish()
  })
}

// A kill can leave a plan that's visible but not durable, and on another disk than the tree, no
// worker's sync saves it.
test "a power cut as a resumed run begins its changes doesn't lose the plan" with scenarios {
  set_time_limit(120s)
  run_as_written()
  with_tree(() => {
    main_host().edit_disk(disk => disk.mount("tree"))
    interrupt_anywhere(shift_command, max_operations, ways: [:kill])

    _ = start_command(shift_command)
    while owner("tree/etc") == "0:0" { wait(1ms) }
    sync_tree_disk()
    power_loss()
    expect_next_run_to_finish()
  })
}

test "every file is shifted once across many interruptions" (
  interruptions: [(Operation, Interruption); 5],
) with scenarios {
  set_time_limit(120s)
  with_tree(() => {
    for (operation, how) in interruptions { _ = interrupt_run(operation, how, shift_command) }
    expect_next_run_to_finish()
  })
}

test "a mixed tree's shift can be interrupted at any of its file operations" with scenarios {
  set_time_limit(120s)
  with_model_tree(mixed_files, model => {
    interrupt_anywhere(mixed_command, max_mixed_operations)
    expect_next_run_to_match(model)
  })
}

test "any tree ends up as the model says, across many interruptions" (
  nodes: Nodes,
  interruptions: [(MixedOperation, Interruption); 4],
) with scenarios {
  set_time_limit(120s)
  with_model_tree(nodes, model => {
    for (operation, how) in interruptions {
      _ = interrupt_run(operation, how, mixed_command)
      on_disk(() => model.expect_no_harm())
    }

    expect_next_run_to_match(model)
  })
}

// Under the fault `unsupported`, `sync_program` says that it has synced and hasn't, which no
// program could tell. Links and pipes depend on it, so they're left to the next test, where it
// works.
test "whatever fails, a mixed tree ends up as the model says" with scenarios {
  set_time_limit(120s)
  with_model_tree(mixed_files.filter(node => node.form is not :link | :pipe), model => {
    ending = simulate(() => run_command(mixed_command))
    if ending.exit_code is 0 | 3 { on_disk(() => model.expect_shifted()) }
    expect_next_run_to_match(model)
  })
}

test "a mixed tree's shift is durable even where std won't sync the file system" with scenarios {
  with_model_tree(mixed_files, model => {
    FileControl.sync_filesystem.answer_next(:failed(:invalid))
    expect run_command("shift tree {mixed_mappings}").exit_code == 3
    power_loss()
    on_disk(() => model.expect_shifted())
  })
}
