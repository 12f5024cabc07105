// A kill, a power cut, a failing disk or another run in the middle of a discard.
import file_details
import io
import sim
import server/scenarios { CommandResult, main_host, power_loss, read_file, run_command }
import ./support/interruptions { Interruption, interrupt_anywhere, interrupt_run }
import ./support/machine { expect_nothing_beside_tree, expect_refusal, on_disk, owner }
import ./support/small_tree {
  all_done, all_undone, already_undone, discarding_shift, discarding_undo, expect_shifted_by,
  finish_shift, undo_command, undone_leaving, with_tree,
}

const max_discarding_operations = 500

// Enough for a run that has nothing left to do but discard the journal.
const max_closing_operations = 200

type ClosingOperation = Int where 1 <= it <= max_closing_operations

// Runs the command once more, and checks that its work and its discard are complete and durable.
fn expect_next_run_to_discard() {
  ending = run_command(discarding_shift)
  expect ending.exit_code == 0 and ending.stdout == all_done
  power_loss()
  expect_nothing_beside_tree()
  expect_shifted_by(10)
}

test "wherever a discarding shift is interrupted, no file is stranded or shifted twice"
    with scenarios {
  set_time_limit(120s)
  with_tree(() => {
    interrupt_anywhere(discarding_shift, max_discarding_operations)

    // A tree that can't be undone is either untouched or wholly shifted.
    if read_file("tree.idshift/plan") is none {
      expect_refusal(discarding_undo, "nothing to undo")
      expect_shifted_by(if owner("tree") == "0:0" { 0 } else { 10 })
    } else if each(false, true) {
      expect run_command(undo_command) == undone_leaving([])
      expect_shifted_by(0)
    }

    expect_next_run_to_discard()
  })
}

test "a discard can be interrupted again and again" (
  interruptions: [(ClosingOperation, Interruption); 4],
) with scenarios {
  set_time_limit(120s)
  with_tree(() => {
    main_host().edit_disk(disk => disk.mount("tree"))  // So no sync of the journal covers the tree.
    finish_shift()
    for (operation, how) in interruptions { _ = interrupt_run(operation, how, discarding_shift) }
    expect_next_run_to_discard()
  })
}

test "wherever a discard is interrupted, other mappings need nothing removed by hand"
    with scenarios {
  set_time_limit(120s)
  with_tree(() => {
    main_host().edit_disk(disk => disk.mount("tree"))
    finish_shift()
    interrupt_anywhere(discarding_shift, max_closing_operations)
    if read_file("tree.idshift/plan") is not none or each(false, true) {
      expect_next_run_to_discard()
    }

    expect run_command("shift tree --from 10:100 --to 0:100 --discard-journal").exit_code == 0
    expect_nothing_beside_tree()
    expect_shifted_by(0)
  })
}

test "wherever an undo's discard is interrupted, the next run finishes it" with scenarios {
  set_time_limit(120s)
  with_tree(() => {
    finish_shift()
    expect run_command(undo_command) == undone_leaving([])
    interrupt_anywhere(discarding_undo, max_closing_operations)

    if each(false, true) { return expect_next_run_to_discard() }
    if on_disk(() => io.exists("tree.idshift")) {
      expect run_command(discarding_undo)
        == CommandResult { stdout: all_undone, stderr: already_undone }
    }

    expect_refusal(discarding_undo, "nothing to undo")
    expect_nothing_beside_tree()
    expect_shifted_by(0)
  })
}

test "whatever fails in a discarding shift, the next run leaves every file shifted once"
    with scenarios {
  set_time_limit(120s)
  with_tree(() => {
    ending = simulate(() => run_command(discarding_shift))
    if ending.exit_code == 0 { expect_nothing_beside_tree() }
    if ending.exit_code == 1 { expect read_file("tree.idshift/plan") is not none }
    expect_next_run_to_discard()
  })
}

test "a run that meets another's discard is refused or takes its turn" with scenarios {
  set_time_limit(120s)
  with_tree(() => {
    finish_shift()

    // The exit codes of the discard and the other run, and how far the files have then moved. An
    // undo has to come before the discard, which then shifts afresh, and other mappings after it.
    (command, endings): (Str, List<(Int, Int, Int)>) = each(
      (discarding_shift, [(0, 0, 10), (0, 2, 10), (2, 0, 10)]),
      (discarding_undo, [(0, 0, 10), (0, 2, 10), (2, 0, 0)]),
      ("shift tree --from 10:100 --to 20:100", [(0, 0, 20), (0, 2, 10), (2, 2, 10)]),
    )

    // Either one is paused while the other runs.
    is_discard_paused = each(false, true)
    (paused, between) = sim.pause_at_file_operation(
      each(1..=max_closing_operations),
      1m,
      () => run_command(if is_discard_paused { discarding_shift } else { command }),
      _ => run_command(if is_discard_paused { command } else { discarding_shift }),
    )

    second = between else return
    (discarding, other) = if is_discard_paused { (paused, second) } else { (second, paused) }
    offset = on_disk(() => file_details.metadata_of(io.Folder.open_to_read("tree")).user)
    expect endings.has((discarding.exit_code, other.exit_code, offset))
    expect_shifted_by(offset)
  })
}
