// The operator's own files in the journal's folder.
import file_details
import io
import system
import server/scenarios { CommandResult, read_file, run_command, write_file }
import ./support/machine { change_times, expect_refusal, on_disk }
import ./support/replacements { Item }
import ./support/small_tree {
  all_done, all_undone, discarding_shift, expect_shifted_by, has_receipt, same_ids, shift_command,
  undo_command, with_tree,
}

// Names that are nearly the journal's own.
const near_names: List<Text> = [
  "notes.txt", "undo.log", "undone", "undo-left-", "undo-at-x", "done-notes", "done-00", "done-+1",
  "done--1", "left-over", "subtree-1.bak", "plan~", ".plan.swp", ".partial-tree-of-site",
  ".notes.0123456789abcdef.saving~",
]

// Names that the journal could have used, but doesn't need for this tree.
const spare_names: List<Text> = [
  "done-7", "left-0", "subtree-7", "undo-left-0", "undo-at-0", "undone-7",
]

// Puts the item in the journal's folder, and returns what shows that it's still there, untouched.
fn leave_in_journal(name: Str, item: Item) -> (Text, Int, system.FileTime) {
  path = system.any_path("tree.idshift/{name}")
  on_disk(() => {
    io.make_private_folders("tree.idshift")
    match item {
      :nothing => {}
      :file => io.open_to_write(path).add("mine")
      :folder => io.make_folders(path)
      :link => file_details.make_symlink("nowhere", path)
      :pipe => file_details.make_pipe(path, 0o600)
    }
  })

  change_times().first_where(((found, _, _)) => found == "tree.idshift/{name}")
    else panic("it was just made")
}

test "notes in a journal's folder outlast an undo and a shift, and stop their discards"
    with scenarios {
  with_tree(() => {
    write_file("rootfs/etc/passwd", "root\n")
    expect run_command("shift rootfs {same_ids}")
      == CommandResult { stdout: "3 files, 0 unmappable; 1 subtree, 0 failed\n" }
    expect_refusal("shift rootfs.idshift/ {same_ids}", "is a journal")

    notes = ["rootfs.idshift/undo-notes.txt", "rootfs.idshift/work.txt"]
    for path in notes { write_file(path, "keep\n") }
    runs: List<(Text, Text)> = [
      ("undo rootfs", "3 files, 0 left alone; 1 subtree, 0 failed\n"),
      (
        "shift rootfs --from 0:4294967294 --to 0:4294967294 --subtree-size 2",
        "3 files, 0 unmappable; 2 subtrees, 0 failed\n",
      ),
    ]

    for (command, stdout) in runs {
      expect run_command(command) == CommandResult { stdout }
      ending = run_command("{command} --discard-journal")
      for path in notes { expect read_file(path) == "keep\n" }
      expect ending.exit_code == 2 and ending.stdout == stdout
      expect ending.stderr.contains("undo-notes.txt")
    }

    write_file("web.idshift.old/f", "")
    stdout = "2 files, 0 unmappable; 1 subtree, 0 failed\n"
    command = "shift web.idshift.old {same_ids}"
    expect run_command("{command} --discard-journal") == CommandResult { stdout }
    expect run_command(command) == CommandResult { stdout, stderr: has_receipt }
  })
}

test "whatever the operator leaves in the journal's folder survives, and hinders only a discard"
    with scenarios {
  set_time_limit(120s)
  with_tree(() => {
    item = each(Item.file, :folder, :link, :pipe)
    name = each(if item is :file { copy near_names } else { near_names + spare_names })

    // It's there before the first shift, or after a discard, when the shifts go by a receipt.
    has_discarded = each(false, true)
    if has_discarded { expect run_command(discarding_shift).exit_code == 0 }
    mine = leave_in_journal(name, item)
    commands: List<Text> = if has_discarded {
      [shift_command, shift_command.replace("--from 0:100 --to 10:100", same_ids)]
    } else {
      [shift_command, undo_command, shift_command]
    }

    for command in commands {
      stdout = if command == undo_command { all_undone } else { all_done }
      plain = run_command(command)
      expect plain.exit_code == 0 and plain.stdout == stdout
      discarding = run_command("{command} --discard-journal")
      expect discarding.exit_code == 2 and discarding.stdout == stdout
      expect discarding.stderr.contains("/{name}\" isn't one of the journal's files")
      expect change_times().has(mine)
    }

    expect_shifted_by(10)
  })
}

test "a link or a folder whose name the journal needs is named, and isn't replaced or believed"
    with scenarios {
  with_tree(() => {
    name = each("plan", "subtree-0", "done-0", "undo", "undone-0", "retired")
    mine = leave_in_journal(name, each(Item.folder, :link))
    var hindered = 0
    for (command, offset) in [(shift_command, 10), (undo_command, 0), (shift_command, 10)] {
      ending = run_command(command)
      if ending.exit_code != 0 {
        hindered += 1
        expect (ending.stdout + ending.stderr).contains("tree.idshift/{name}")
        expect change_times().has(mine)
        on_disk(() => io.remove(system.any_path("tree.idshift/{name}")))
        expect run_command(command).exit_code == 0
      }

      expect_shifted_by(offset)
    }

    expect hindered == 1
  })
}
