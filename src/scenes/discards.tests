// Discarding the journal, and the receipt that takes its place.
import file_details
import io
import system
import server/scenarios {
  CommandResult, power_loss, read_file, remove_file, run_command, write_file,
}
import ./support/machine { expect_nothing_beside_tree, expect_refusal, names_in, on_disk }
import ./support/small_tree {
  accepting_command, all_done, all_undone, already_shifted, already_undone, command_for,
  discarding_shift, discarding_undo, expect_next_run_to_finish, expect_shifted_by,
  expect_undo_refused, finish_shift, has_receipt, journal_kept, next_warning, plan_only,
  run_with_a_failure, same_ids, shift_command, shift_some_or_all, shifted_before, undo_command,
  undo_with_a_failure, undone_leaving, with_tree,
}

test "a shift discards its journal, whether it's new, resumed or already done" with scenarios {
  with_tree(() => {
    if each(false, true) { shift_some_or_all() }
    stderr = if next_warning(:shift, 4) == "" { "" } else { "{shifted_before}\n" }
    expect run_command(discarding_shift) == CommandResult { stdout: all_done, stderr }
    power_loss()
    expect_nothing_beside_tree()
    expect_refusal(undo_command, "nothing to undo")
    expect_shifted_by(10)
  })
}

test "after a discard, only other mappings shift the tree again" with scenarios {
  with_tree(() => {
    for _ in 0..2 {
      expect run_command(discarding_shift) == CommandResult { stdout: all_done }
      expect run_command(each(shift_command, discarding_shift))
        == CommandResult { stdout: all_done, stderr: has_receipt }
      expect_nothing_beside_tree()
      expect_shifted_by(10)

      expect run_command("shift tree --from 10:100 --to 0:100").exit_code == 0
      expect_shifted_by(0)
      on_disk(() => io.remove_tree("tree.idshift"))
    }
  })
}

test "a receipt outlasts a refused shift and a new name for the tree" with scenarios {
  with_tree(() => {
    expect run_command(discarding_shift).exit_code == 0
    on_disk(() => file_details.make_hard_link("tree/etc/hosts", "hosts"))
    expect_refusal("shift tree {same_ids}", "outside the tree")
    on_disk(() => io.remove("hosts"))

    on_disk(() => io.rename("tree", "renamed"))
    expect run_command(command_for("renamed"))
      == CommandResult { stdout: all_done, stderr: has_receipt }
    on_disk(() => io.rename("renamed", "tree"))
    expect_shifted_by(10)
  })
}

test "a shift that fails keeps its journal, and the option isn't remembered" with scenarios {
  with_tree(() => {
    usual = run_with_a_failure()
    FileControl.chown_in.answer_next(:failed(:denied))
    expect run_command(discarding_shift) == CommandResult { ..usual, stderr: journal_kept }

    finish_shift()
    expect run_command(undo_command) == undone_leaving([])
  })
}

test "a shift keeps its journal if a file doesn't map, or is left alone" with scenarios {
  with_tree(() => {
    command = each("shift tree --from 0:90 --to 10:90", accepting_command)
    if command == accepting_command {
      plan_only()
      write_file("tree/new", "")
    }

    ending = run_command("{command} --discard-journal")
    expect ending.exit_code == 3 and ending.stderr == journal_kept
    expect run_command(command) == CommandResult { ..ending, stderr: already_shifted }
  })
}

test "a refused shift discards nothing" with scenarios {
  with_tree(() => {
    shift_some_or_all()
    names = names_in("tree.idshift")
    expect_refusal("{discarding_shift} --discard-journal", "--discard-journal was given twice")
    expect_refusal("shift tree {same_ids} --discard-journal", "--from 0:100 --to 10:100")
    expect_refusal("worker tree 0 --discard-journal", "--discard-journal")
    expect names_in("tree.idshift") == names
  })
}

test "a journal that can't be removed is reported, and can still undo its shift" with scenarios {
  with_tree(() => {
    finish_shift()
    write_file("tree.idshift/notes", "mine")
    ending = run_command(discarding_shift)
    expect ending.exit_code == 2 and ending.stdout == all_done
    expect ending.stderr.contains(`couldn't be removed: "/here/tree.idshift/notes" isn't one of`)
    expect read_file("tree.idshift/notes") == "mine"

    // The receipt that it had left doesn't make the undone tree pass for a shifted one.
    expect run_command(undo_command) == undone_leaving([])
    on_disk(() => io.remove_tree("tree.idshift"))
    finish_shift()
    expect_shifted_by(10)
  })
}

test "with no receipt, a journal is kept just if its mappings could be applied twice"
    with scenarios {
  with_tree(() => {
    cause = each(system.FsError.unsupported, :denied, :full)
    for _ in 0..3 { FileControl.set_attribute.answer_next(:failed(cause)) }
    if each(false, true) {
      expect run_command(discarding_shift.replace("--to 10:", "--to 100:"))
        == CommandResult { stdout: all_done }
      return expect_nothing_beside_tree()
    }

    ending = run_command(discarding_shift)
    expect ending.exit_code == 2 and ending.stdout == all_done
    expect ending.stderr.contains("couldn't be removed: the tree's top can't keep the attribute")
    expect_next_run_to_finish()
  })
}

test "an undo discards its journal, whether it's new, resumed or already done" with scenarios {
  with_tree(() => {
    shift_some_or_all()
    if each(false, true) {
      _ = if each(false, true) { run_command(undo_command) } else { undo_with_a_failure() }
    }

    stderr = next_warning(:undo, 4)
    expect run_command(discarding_undo) == CommandResult { stdout: all_undone, stderr }
    power_loss()
    expect_refusal(each(undo_command, discarding_undo), "nothing to undo")
    expect_nothing_beside_tree()
    expect_shifted_by(0)

    finish_shift()
    expect_shifted_by(10)
  })
}

test "an undo that's refused, fails or leaves a file alone keeps its journal" with scenarios {
  with_tree(() => {
    finish_shift()
    write_file("tree/new", "")
    names = names_in("tree.idshift")
    expect_refusal("{discarding_undo} --discard-journal", "--discard-journal was given twice")
    expect_undo_refused(discarding_undo, ["new"])
    expect names_in("tree.idshift") == names

    FileControl.chown_in.answer_next(:failed(:full))
    ending = run_command("{discarding_undo} --accept-changes")
    expect ending.exit_code == 1 and ending.stderr == journal_kept
    expect run_command(discarding_undo)
      == CommandResult { ..undone_leaving(["new"]), stderr: journal_kept }
    expect run_command(undo_command)
      == CommandResult { ..undone_leaving(["new"]), stderr: already_undone }
  })
}

test "with nothing to undo, nothing is discarded" with scenarios {
  with_tree(() => {
    finish_shift()
    expect run_command(undo_command) == undone_leaving([])

    // This leaves a receipt on the journal's folder, which the next shift takes over.
    write_file("tree.idshift/notes", "")
    ending = run_command(discarding_undo)
    expect ending.exit_code == 2 and ending.stdout == all_undone
    expect ending.stderr.contains("the journal couldn't be removed")
    remove_file("tree.idshift/notes")

    on_disk(() => file_details.make_hard_link("tree/etc/hosts", "hosts"))
    expect_refusal(discarding_shift, "outside the tree")
    names = names_in("tree.idshift")
    expect_refusal(discarding_undo, "nothing to undo")
    expect names_in("tree.idshift") == names
  })
}

test "a discard leaves nothing for a later shift of the tree or its holder to meet" with scenarios {
  with_tree(() => {
    write_file("box/rootfs/etc/passwd", "root\n")
    expect run_command("shift box/rootfs {same_ids} --discard-journal")
      == CommandResult { stdout: "3 files, 0 unmappable; 1 subtree, 0 failed\n" }
    expect_refusal("undo box/rootfs", "nothing to undo")

    write_file("box/rootfs/etc/new", "")
    expect run_command("shift box/rootfs --from 0:4294967294 --to 0:4294967294")
      == CommandResult { stdout: "4 files, 0 unmappable; 1 subtree, 0 failed\n" }
    expect run_command("undo box/rootfs --discard-journal")
      == CommandResult { stdout: "4 files, 0 left alone; 1 subtree, 0 failed\n" }

    stdout = "5 files, 0 unmappable; 1 subtree, 0 failed\n"
    outer = "shift box --from 0:4294967293 --to 0:4294967293"
    expect run_command(outer) == CommandResult { stdout }
    expect run_command("{outer} --discard-journal")
      == CommandResult { stdout, stderr: "{shifted_before}\n" }
    expect run_command("shift box --from 0:4294967292 --to 0:4294967292")
      == CommandResult { stdout }

    write_file("box/extra", "")
    expect run_command("undo box --accept-changes --discard-journal") == CommandResult {
      exit_code: 3,
      stdout: "left alone: ./extra\n5 files, 1 left alone; 1 subtree, 0 failed\n",
      stderr: "idshift: journal kept at /here/box.idshift\n",
    }
  })
}
