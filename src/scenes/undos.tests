// Undos that finish, fail or are run again.
import file_details
import io
import server/scenarios { CommandResult, run_command, write_file }
import ./support/machine { expect_refusal, on_disk, owner, owners }
import ./support/small_tree {
  all_undone, already_undone, expect_shifted_by, same_ids, shift_command, shift_some_or_all,
  undo_command, undo_with_a_failure, with_tree,
}

test "a shift is undone, finished or not, and a second undo touches nothing" with scenarios {
  with_tree(() => {
    shift_some_or_all()
    expect run_command(undo_command) == CommandResult { stdout: all_undone }
    expect_shifted_by(0)

    on_disk(() => file_details.chown("tree/etc/hosts", 10, 10))
    expect run_command(undo_command) == CommandResult { stdout: all_undone, stderr: already_undone }
    expect owner("tree/etc/hosts") == "10:10"
  })
}

test "an undo tells an unmappable owner from one that was shifted to the same ID" with scenarios {
  with_tree(() => {
    expect run_command("shift tree --from 0:95 --to 95:95").exit_code == 3
    expect owner("tree/etc/hosts") == "95:95" and owner("tree/home/note") == "95:5"
    expect run_command(undo_command)
      == CommandResult { stdout: "10 files, 0 left alone; 1 subtree, 0 failed\n" }
    expect_shifted_by(0)
  })
}

test "an undo lists a failed subtree, and keeps shifts out until it's finished" with scenarios {
  with_tree(() => {
    shift_some_or_all()
    expect undo_with_a_failure() == CommandResult {
      exit_code: 1,
      stdout: """
        failed subtree ./etc: its worker exited with code 1
            ./etc: the disk is full
        10 files, 0 left alone; 4 subtrees, 1 failed

        """,
    }

    before = owners()
    for command in [shift_command, "shift tree {same_ids}"] { expect_refusal(command, "`undo`") }
    expect owners() == before
    expect run_command(undo_command) == CommandResult { stdout: all_undone }
    expect_shifted_by(0)
  })
}

test "with no journal there's nothing to undo, and none is made" with scenarios {
  with_tree(() => {
    expect_refusal(undo_command, "nothing to undo")
    expect not on_disk(() => io.exists("tree.idshift"))
  })
}

test "an undone tree can be shifted again, unless its undo left a file alone" with scenarios {
  with_tree(() => {
    write_file("rootfs/etc/passwd", "root\n")
    expect_refusal("undo rootfs", "nothing to undo")
    expect run_command("shift rootfs {same_ids}").stdout
      == "3 files, 0 unmappable; 1 subtree, 0 failed\n"
    stdout = "3 files, 0 left alone; 1 subtree, 0 failed\n"
    expect run_command("undo rootfs") == CommandResult { stdout }
    expect run_command("undo rootfs --workers 1")
      == CommandResult { stdout, stderr: already_undone }

    second = "shift rootfs --from 0:4294967294 --to 0:4294967294"
    expect run_command("{second} --subtree-size 2")
      == CommandResult { stdout: "3 files, 0 unmappable; 2 subtrees, 0 failed\n" }
    write_file("rootfs/etc/new", "")
    expect_refusal("undo rootfs", "./etc/new")
    expect run_command("undo rootfs --accept-changes") == CommandResult {
      exit_code: 3,
      stdout: "left alone: ./etc/new\n3 files, 1 left alone; 2 subtrees, 0 failed\n",
    }

    expect_refusal(second, "remove /here/rootfs.idshift")
    on_disk(() => io.remove_tree("rootfs.idshift"))
    expect run_command(second).exit_code == 0
  })
}

test "a journal keeps the groups' mappings, and undoes their shift unless its plan is damaged"
    with scenarios {
  with_tree(() => {
    write_file("rootfs/etc/passwd", "root\n")
    groups = "--from-groups 0:10,10:4294967285 --to-groups 0:10,10:4294967285"
    expect run_command("shift rootfs {same_ids} {groups} --subtree-size 1")
      == CommandResult { stdout: "3 files, 0 unmappable; 2 subtrees, 0 failed\n" }
    expect_refusal("shift ./rootfs/ {same_ids}", "--from-groups 0:10,10:4294967285")

    write_file("rootfs/var/log/boot", "")
    expect run_command("undo rootfs/. --accept-changes") == CommandResult {
      exit_code: 3,
      stdout: """
        left alone: ./var
        left alone: ./var/log
        left alone: ./var/log/boot
        3 files, 3 left alone; 2 subtrees, 0 failed

        """,
    }

    write_file("rootfs.idshift/plan", "junk")
    expect_refusal("undo rootfs", "damaged")
  })
}
