// The mark, which keeps runs off the files of a tree whose shift or undo is unfinished.
import io
import system
import server/scenarios { CommandResult, power_loss, read_file, run_command, write_file }
import ./support/interruptions {
  Interruption, Operation, interrupt_anywhere, interrupt_run, max_operations,
}
import ./support/machine { expect_refusal, on_disk, owner, owners, sync_tree_disk }
import ./support/small_tree {
  accepting_undo, all_done, already_shifted, command_for, expect_next_run_to_finish,
  expect_shifted_by, expect_undo_refused, finish_shift, next_warning, run_with_a_failure, same_ids,
  shift_command, undo_command, undo_with_a_failure, undone_leaving, with_tree,
}

table Overlap | tree: Str {
  renamed     | "renamed"
  inside      | "tree/etc"
  above       | "/here"
}

fn run_overlapping(overlap: Overlap) -> CommandResult {
  if overlap is :renamed { on_disk(() => io.rename("tree", "renamed")) }
  ending = run_command(command_for(overlap.tree))
  if overlap is :renamed { on_disk(() => io.rename("renamed", "tree")) }
  ending
}

test "a half-shifted tree isn't shifted again under another name" with scenarios {
  with_tree(() => {
    _ = run_with_a_failure()
    on_disk(() => io.rename("tree", "renamed"))
    expect_refusal(command_for("renamed"), "the shift of /here/renamed is unfinished")
    expect_refusal(command_for("renamed"), "/here/tree.idshift")

    // The refusal has left nothing in the journal's way.
    on_disk(() => io.rename_new("tree.idshift", "renamed.idshift"))
    expect run_command(command_for("renamed")) == CommandResult { stdout: all_done }
    on_disk(() => io.rename("renamed", "tree"))
    expect_shifted_by(10)
  })
}

test "no folder inside or above a half-shifted tree is shifted until that shift is finished"
    with scenarios {
  with_tree(() => {
    (name, exit_code) = each(("tree/etc", 0), ("/here", 3))  // User 105 won't map.
    other = command_for(name)
    _ = run_with_a_failure()
    expect_refusal(other, "the shift of /here/tree is unfinished")
    finish_shift()
    expect_shifted_by(10)

    expect run_command(other).exit_code == exit_code
    expect owner("tree/etc/hosts") == "20:20"
  })
}

test "a run that's refused in its survey blocks nothing" with scenarios {
  with_tree(() => {
    expect_refusal(command_for("tree/usr"), "outside the tree")
    expect run_command(shift_command).exit_code == 0
  })
}

test "a tree that can't be marked is shifted all the same" with scenarios {
  with_tree(() => {
    cause = each(system.FsError.unsupported, :denied, :full)
    for _ in 0..2 { FileControl.set_attribute.answer_next(:failed(cause)) }
    finish_shift()
    expect_shifted_by(10)
  })
}

test "a finished shift's journal doesn't take off a later shift's mark" with scenarios {
  with_tree(() => {
    finish_shift()
    on_disk(() => io.rename("tree.idshift", "first"))
    _ = run_with_a_failure()
    on_disk(() => {
      io.rename("tree.idshift", "second")
      io.rename("first", "tree.idshift")
    })

    expect run_command(shift_command).stderr == already_shifted
    expect_refusal(command_for("tree/etc"), "is unfinished")
  })
}

test "wherever a shift was interrupted, no other begins on its half-shifted files" (
  operation: Operation,
  how: Interruption,
) with scenarios {
  set_time_limit(120s)
  with_tree(() => {
    at_first = owners()
    was_interrupted = interrupt_run(operation, how, shift_command)
    is_half_shifted = owners() != at_first and next_warning(:shift, 4) == ""
    if not is_half_shifted and was_interrupted { return }

    overlap = each(Overlap.all)
    if not was_interrupted {
      power_loss()
      expect run_overlapping(overlap).exit_code != 2
      return
    }

    before = owners()
    ending = run_overlapping(overlap)
    expect ending.exit_code == 2 and ending.stderr.contains("is unfinished") and owners() == before
    expect_next_run_to_finish()
    expect run_overlapping(overlap).exit_code != 2
  })
}

test "nothing begins on the files of a half-undone tree, until its undo is finished"
    with scenarios {
  with_tree(() => {
    finish_shift()
    _ = undo_with_a_failure()
    before = owners()
    overlap = each(Overlap.all)
    ending = run_overlapping(overlap)
    expect ending.exit_code == 2 and ending.stderr.contains("the undo of /here/")

    on_disk(() => io.rename("tree", "renamed"))
    expect_refusal("undo renamed", "nothing to undo")
    expect_refusal("undo renamed", "with the journal that was at /here/tree.idshift")
    expect not on_disk(() => io.exists("renamed.idshift"))
    on_disk(() => io.rename("renamed", "tree"))
    expect owners() == before

    expect run_command(undo_command) == undone_leaving([])
    expect run_overlapping(overlap).exit_code != 2
  })
}

test "an undo doesn't begin inside or above a half-shifted or half-undone tree" with scenarios {
  with_tree(() => {
    (finished, unfinished) = each(("tree", "tree/etc"), ("tree/etc", "tree"))
    expect run_command("shift {finished} {same_ids}").exit_code == 0
    work = each("shift", "undo")
    if work == "undo" {
      expect run_command("shift {unfinished} {same_ids}").exit_code == 0
    }

    command = if work == "undo" { "undo {unfinished}" } else { "shift {unfinished} {same_ids}" }
    FileControl.chown_in.answer_next(:failed(:full))
    expect run_command(command).exit_code == 1
    expect_refusal(
      "undo {finished} --accept-changes",
      "the {work} of /here/{unfinished} is unfinished",
    )

    // The refusal has left no mark of its own.
    expect run_command(command).exit_code == 0
    expect run_command(command_for("/here")).exit_code != 2
  })
}

test "a refused undo leaves the mark of an unfinished shift on" with scenarios {
  with_tree(() => {
    _ = run_with_a_failure()
    write_file("tree/new", "")
    expect_undo_refused(undo_command, ["new"])
    expect_refusal(command_for("tree/etc"), "the shift of /here/tree is unfinished")
  })
}

test "a finished shift's journal isn't undone over a later shift that's unfinished" with scenarios {
  with_tree(() => {
    finish_shift()
    on_disk(() => io.rename("tree.idshift", "first"))
    _ = run_with_a_failure()
    on_disk(() => {
      io.rename("tree.idshift", "second")
      io.rename("first", "tree.idshift")
    })

    expect_refusal(accepting_undo, "the shift of /here/tree is unfinished")
    expect_refusal(command_for("tree/etc"), "is unfinished")
  })
}

test "wherever an undo was interrupted, it has either begun or left the shift as it was"
    with scenarios {
  set_time_limit(120s)
  with_tree(() => {
    finish_shift()
    write_file("tree/new", "")
    sync_tree_disk()
    shifted = owners()
    interrupt_anywhere(accepting_undo, max_operations)
    if read_file("tree.idshift/undo") is none {
      expect owners() == shifted
      expect run_command(shift_command)
        == CommandResult { stdout: all_done, stderr: already_shifted }

      // Nothing stays accepted.
      on_disk(() => io.remove("tree/new"))
      expect run_command(undo_command) == undone_leaving([])
    } else if next_warning(:undo, 4) == "" {
      before = owners()
      expect_refusal(shift_command, "`undo`")
      for overlap in Overlap.all {
        ending = run_overlapping(overlap)
        expect ending.exit_code == 2 and ending.stderr.contains("is unfinished")
      }

      expect owners() == before
    }
  })
}
