// Files that are added, removed or changed before an undo, or during one.
import file_details
import io
import server/scenarios { CommandResult, main_host, power_loss, run_command, write_file }
import /src/helpers { mode_at }
import ./support/interruptions { Interruption, Operation, interrupt_run }
import ./support/machine { expect_refusal, on_disk, owner, owners, sync_tree_disk }
import ./support/replacements { Item, Spot, replace_with }
import ./support/small_tree {
  accepting_command, accepting_undo, all_done, already_undone, expect_shifted_by,
  expect_undo_refused, finish_shift, next_warning, run_with_a_failure, shift_command,
  shift_some_or_all, undo_command, undo_with_a_failure, undone_leaving, with_tree,
}

test "a refused undo says why, and the shift can be resumed or reported as before" with scenarios {
  with_tree(() => {
    shift_some_or_all()
    stderr = next_warning(:shift, 4)
    write_file("tree/usr/new/inside", "")
    on_disk(() => io.remove("tree/usr/link"))
    on_disk(() => file_details.chown("tree/home/note", 70, 70))
    expect run_command(undo_command) == CommandResult {
      exit_code: 2,
      stderr: """
        ./home/note: changed since the survey
        ./usr/link: removed since the survey
        ./usr/new: added since the survey
        ./usr/new/inside: added since the survey
        idshift: the tree has changed. To leave the files above alone, add --accept-changes

        """,
    }

    expect run_command(shift_command) == CommandResult { stdout: all_done, stderr }
  })
}

test "an undo is refused if a file can't be checked" with scenarios {
  with_tree(() => {
    finish_shift()
    main_host().edit_disk(disk => { disk.denied = ["tree/etc/hosts"] })
    expect_refusal(accepting_undo, "access is denied")
    main_host().edit_disk(disk => { disk.denied = [] })
    expect_shifted_by(10)
  })
}

test "what a shift left alone is left alone by its undo, with no second accepting" with scenarios {
  with_tree(() => {
    _ = run_with_a_failure()
    on_disk(() => file_details.chown("tree/etc/hosts", 70, 70))
    expect run_command(accepting_command).exit_code == 3

    on_disk(() => file_details.chown("tree/etc/hosts", 10, 10))
    stdout = "left alone: ./etc/hosts\n10 files, 1 left alone; 4 subtrees, 0 failed\n"
    for stderr in ["", already_undone] {
      expect run_command(undo_command) == CommandResult { exit_code: 3, stdout, stderr }
    }

    expect owner("tree/etc/hosts") == "10:10" and owner("tree/etc/shadow") == "0:42"
  })
}

test "a set-ID bit that's taken away is a change just if the shift had finished" with scenarios {
  with_tree(() => {
    shift_some_or_all()
    was_finished = next_warning(:shift, 4) != ""
    on_disk(() => file_details.chmod("tree/usr/su", 0o755))
    if not was_finished {
      expect run_command(undo_command) == undone_leaving([])
      return expect_shifted_by(0)
    }

    names: List<Text> = ["home/su", "usr/su"]
    expect_undo_refused(undo_command, names)
    expect run_command(accepting_undo) == undone_leaving(names)
    expect owner("tree/usr/su") == "11:11" and on_disk(() => mode_at("tree/usr/su")) == 0o755
  })
}

test "a change that's made during an undo fails its subtree unless it's accepted" with scenarios {
  with_tree(() => {
    finish_shift()
    _ = undo_with_a_failure()
    write_file("tree/etc/new", "")
    ending = run_command(undo_command)
    expect ending.exit_code == 1 and ending.stdout.contains("    ./etc/new: added since the survey")
    expect run_command(accepting_undo) == undone_leaving(["etc/new"])
    expect_shifted_by(0)
  })
}

test "a set-ID bit that's taken away during an undo of a finished shift is a change"
    with scenarios {
  with_tree(() => {
    finish_shift()
    for _ in 0..10 { FileControl.chown_in.answer_next(:failed(:full)) }
    expect run_command(undo_command).stdout.ends_with("4 failed\n")

    on_disk(() => file_details.chmod("tree/usr/su", 0o755))
    expect run_command(undo_command).stdout.ends_with("2 failed\n")
    expect run_command(accepting_undo) == undone_leaving(["home/su", "usr/su"])
    expect owner("tree/usr/su") == "11:11" and on_disk(() => mode_at("tree/usr/su")) == 0o755
  })
}

test "whatever has changed, an undo refuses it, or accepts it and lists just that for good" (
  items: [Item?; 4],
  interruptions: [(Operation, Interruption); 2],
  was_finished: Bool,
) with scenarios {
  set_time_limit(120s)
  with_tree(() => {
    at_first = owners()
    if was_finished { finish_shift() } else { _ = run_with_a_failure() }
    var changed = List<Text>()
    for number, spot in Spot.all {
      if items[number] is some(item) { changed.append(on_disk(() => replace_with(spot, item))) }
    }

    sync_tree_disk()
    before = owners()
    if not changed.is_empty() { expect_undo_refused(undo_command, changed) }
    for (operation, how) in interruptions { _ = interrupt_run(operation, how, accepting_undo) }
    for command in [accepting_undo, undo_command] {
      stderr = next_warning(:undo, 4)
      expect run_command(command) == CommandResult { ..undone_leaving(changed), stderr }
      power_loss()
    }

    for path, found in owners() {
      expect (path, some(found))
        == (path, (if changed.has(path) { before } else { at_first }).get(path))
    }
  })
}
