// Trees whose files or owners have changed since their shift finished.
import file_details
import io
import system
import server/scenarios { CommandResult, run_command, write_file }
import /src/receipts
import ./support/machine { change_times, expect_nothing_beside_tree, on_disk, owner, owners }
import ./support/small_tree {
  accepting_command, all_done, already_shifted, discarding_shift, expect_shifted_by, finish_shift,
  shift_command, with_tree,
}

const no_longer_shifted =
  "idshift: this tree is no longer shifted, since its top's owner is outside the new ranges. "
    + "To shift it afresh, remove "

// What says that a shift is finished. Only a journal can say that it had exceptions.
type Evidence = journal | receipt | both | unmappable | left_alone

type NearId = Int where 0 <= it <= 130

test "a tree that was refilled in place doesn't pass for shifted without a word" with scenarios {
  with_tree(() => {
    finish_shift()
    write_file("tree/etc/new", "")
    expect run_command(shift_command) == CommandResult { stdout: all_done, stderr: already_shifted }
    expect owner("tree/etc/new") == "0:0"
  })
}

test "a tree that has got its old owners back isn't called shifted" with scenarios {
  with_tree(() => {
    at_first = owners()
    (command, record) = each(
      (shift_command, "/here/tree.idshift"),
      (discarding_shift, "its attribute user.idshift.receipt"),
    )

    expect run_command(command).exit_code == 0
    for path, (user, group) in at_first {
      on_disk(() => file_details.chown(system.any_path("tree/{path}"), user, group))
    }

    on_disk(() => file_details.chmod("tree/usr/su", 0o4755))
    expect run_command(each(shift_command, discarding_shift))
      == CommandResult { exit_code: 2, stderr: "{no_longer_shifted}{record}\n" }
    expect_shifted_by(0)

    if command == shift_command {
      on_disk(() => io.remove_tree("tree.idshift"))
    } else {
      expect_nothing_beside_tree()
      on_disk(() => receipts.take_off(io.Folder.open_to_edit("tree")))
    }

    finish_shift()
    expect_shifted_by(10)
  })
}

test "a finished shift is refused just if it would exit with 0 and its top is outside the new ranges" (
  user: NearId,
  group: NearId,
  evidence: Evidence,
  discards: Bool,
) with scenarios {
  set_time_limit(120s)
  with_tree(() => {
    command = "{accepting_command} --from-groups 0:10,40:10 --to-groups 5:10,90:30"
    if evidence is :unmappable {
      on_disk(() => file_details.chown("tree/etc/hosts", 500, 500))
    }

    if evidence is :left_alone {
      FileControl.chown_in.answer_next(:failed(:denied))
      expect run_command(command.replace("-j 2", "-j 1")).exit_code == 1
      write_file("tree/etc/new", "")
    }

    first = run_command(command)
    if evidence is :both { write_file("tree.idshift/notes", "") }
    if evidence is :receipt | :both { _ = run_command("{command} --discard-journal") }
    on_disk(() => file_details.chown("tree", user, group))
    (owned, times) = (owners(), change_times())

    ending = run_command(if discards { "{command} --discard-journal" } else { copy command })
    expect owners() == owned
    if first.exit_code == 3 or (user is 10..=109 and group is 5..=14 | 90..=119) {
      expect ending.stdout == first.stdout and ending.stderr.contains("already shifted")
      expect ending.exit_code == if discards and evidence is :both { 2 } else { first.exit_code }
      return
    }

    record = match evidence {
      :receipt => "its attribute user.idshift.receipt"
      :both => "its attribute user.idshift.receipt and /here/tree.idshift"
      else => "/here/tree.idshift"
    }

    expect ending == CommandResult { exit_code: 2, stderr: "{no_longer_shifted}{record}\n" }
    expect change_times() == times
  })
}
