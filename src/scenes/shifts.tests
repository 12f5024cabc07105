// Shifts that finish, fail or are run again.
import file_details
import io
import server/scenarios { CommandResult, run_command }
import ./support/machine { expect_refusal, on_disk, owner }
import ./support/small_tree {
  all_done, already_shifted, command_for, expect_shifted_by, finish_shift, run_with_a_failure,
  shift_command, with_tree,
}

test "a tree is shifted, and a second run changes nothing" with scenarios {
  with_tree(
    () => for stderr in ["", already_shifted] {
      expect run_command(shift_command) == CommandResult { stdout: all_done, stderr }
      expect_shifted_by(10)
    }
  )
}

test "every way to name the tree finds the same journal" with scenarios {
  with_tree(() => {
    on_disk(() => file_details.make_symlink("/here", "/alias"))
    finish_shift()
    name = each("tree/", "./tree/.", "/here/tree", "tree/etc/..", "/alias/tree")
    expect run_command(command_for(name)).stdout == all_done
    expect_shifted_by(10)
  })
}

test "groups can have mappings of their own" with scenarios {
  with_tree(() => {
    expect run_command("{shift_command} --from-groups 42:1,0:9 --to-groups 7:1,500:9").exit_code
      == 0
    expect owner("tree/etc/shadow") == "10:7" and owner("tree/home/note") == "105:505"
  })
}

test "unmappable files keep their owners, and every run lists them" with scenarios {
  with_tree(
    () => for stderr in ["", already_shifted] {
      expect run_command("shift tree --from 0:90 --to 10:40") == CommandResult {
        exit_code: 3,
        stderr,
        stdout: """
          unmappable group 42: ./etc/shadow
          unmappable user 95: ./home/note
          10 files, 2 unmappable; 1 subtree, 0 failed

          """,
      }

      expect owner("tree/etc/shadow") == "0:42" and owner("tree/home/note") == "95:5"
      expect owner("tree/etc/hosts") == "10:10"
    }
  )
}

test "a failed subtree is listed with its errors, and the next run finishes it" with scenarios {
  with_tree(() => {
    expect run_with_a_failure() == CommandResult {
      exit_code: 1,
      stdout: """
        failed subtree ./etc: its worker exited with code 1
            ./etc: access is denied
        10 files, 0 unmappable; 4 subtrees, 1 failed

        """,
    }

    finish_shift()
    expect_shifted_by(10)
  })
}

test "a shift that's unfinished says so, even if it also has unmappable files" with scenarios {
  with_tree(() => {
    command = "shift tree --from 0:90 --to 10:90"
    FileControl.chown_in.answer_next(:failed(:denied))
    expect run_command(command) == CommandResult {
      exit_code: 1,
      stdout: """
        unmappable user 95: ./home/note
        failed subtree .: its worker exited with code 1
            .: access is denied
        10 files, 1 unmappable; 1 subtree, 1 failed

        """,
    }

    expect run_command(command).exit_code == 3
  })
}

test "other mappings are refused until the journal is removed" with scenarios {
  with_tree(() => {
    back = "shift tree --from 10:100 --to 0:100"
    _ = run_with_a_failure()
    expect_refusal(back, "partly shifted. Finish that first, with --from 0:100 --to 10:100")
    for option in ["--from-groups 1:100", "--to-groups 11:100"] {
      expect_refusal("{shift_command} {option}", "partly shifted")
    }

    expect_refusal("{back} --from-groups 0:100 --to-groups 10:100", "partly shifted")
    finish_shift()
    expect_refusal(back, "To shift it again, remove /here/tree.idshift")
    expect_shifted_by(10)

    on_disk(() => io.remove_tree("tree.idshift"))
    expect run_command(back).exit_code == 0
    expect_shifted_by(0)
  })
}
