// A kill, a power cut or a failing disk in an undo, or in the shift before it or after it.
import server/scenarios { power_loss, read_file, run_command }
import /src/model
import ./support/interruptions { Interruption, interrupt_anywhere, interrupt_run, max_operations }
import ./support/machine { expect_refusal, on_disk }
import ./support/mixed_tree {
  MixedOperation, Nodes, expect_next_undo_to_match, mixed_command, mixed_files, with_model_tree,
}
import ./support/small_tree {
  all_done, all_undone, command_for, expect_shifted_by, finish_shift, shift_command, undo_command,
  undone_leaving, with_tree,
}

const max_undo_operations = 1100

type UndoOperation = Int where 1 <= it <= max_undo_operations

// Enough for that shift to save its own plan, after which it's like any other.
const max_later_operations = 260

test "wherever a shift stopped, it's undone or there's nothing to undo, and no mark stays"
    with scenarios {
  set_time_limit(120s)
  with_tree(() => {
    interrupt_anywhere(shift_command, max_operations)
    if read_file("tree.idshift/plan") is none {
      expect_refusal(undo_command, "nothing to undo")
    } else {
      expect run_command(undo_command) == undone_leaving([])
    }

    power_loss()
    expect_shifted_by(0)
    expect run_command(command_for("tree/etc")).exit_code == 0
  })
}

test "a mixed tree's undo can be interrupted at any of its file operations" with scenarios {
  set_time_limit(120s)
  with_model_tree(mixed_files, model => {
    expect run_command(mixed_command).exit_code == 3
    interrupt_anywhere(undo_command, max_undo_operations)
    expect_next_undo_to_match(model)
  })
}

test "any tree ends up as it began, however its shift and its undo were interrupted" (
  nodes: Nodes,
  of_shift: [(MixedOperation, Interruption); 2],
  of_undo: [(UndoOperation, Interruption); 3],
) with scenarios {
  set_time_limit(120s)
  with_model_tree(nodes, model => {
    for (operation, how) in of_shift { _ = interrupt_run(operation, how, mixed_command) }
    for (operation, how) in of_undo {
      _ = interrupt_run(operation, how, undo_command)
      on_disk(() => model.expect_no_harm())
    }

    if read_file("tree.idshift/plan") is not none { return expect_next_undo_to_match(model) }
    expect_refusal(undo_command, "nothing to undo")
    on_disk(() => model.expect_untouched())
  })
}

// Links and pipes are left out as they are for a shift, and the test above has them.
test "whatever fails in an undo, a mixed tree ends up as it began" with scenarios {
  set_time_limit(120s)
  with_model_tree(mixed_files.filter(node => node.form is not :link | :pipe), model => {
    expect run_command(mixed_command).exit_code == 3
    ending = simulate(() => run_command(undo_command))
    if ending.exit_code == 0 { on_disk(() => model.expect_untouched()) }
    expect_next_undo_to_match(model)
  })
}

test "the shift after an undo can be interrupted anywhere, and then finished or undone"
    with scenarios {
  set_time_limit(120s)
  with_tree(() => {
    finish_shift()
    expect run_command(undo_command) == undone_leaving([])

    later = shift_command.replace("--to 10:", "--to 20:")
    operation = each(1..=max_later_operations)
    _ = interrupt_run(operation, each(Interruption.all), later)
    if operation == max_later_operations {
      expect read_file("tree.idshift/plan") is not none and read_file("tree.idshift/undo") is none
    }

    if each(true, false) {
      ending = run_command(later)
      expect ending.exit_code == 0 and ending.stdout == all_done
      expect_shifted_by(20)
    }

    if read_file("tree.idshift/plan") is none {
      expect_refusal(undo_command, "nothing to undo")
    } else {
      expect run_command(undo_command).stdout == all_undone
    }

    expect_shifted_by(0)
  })
}
