// Files that are added, removed or changed while a shift is unfinished.
import io
import system
import server/scenarios { CommandResult, power_loss, remove_file, run_command, write_file }
import ./support/interruptions { Interruption, Operation, interrupt_run }
import ./support/machine { expect_refusal, on_disk, owner, owners, sync_tree_disk }
import ./support/replacements { Item, Spot, replace_with }
import ./support/small_tree {
  accepting_command, all_done, already_shifted, next_warning, plan_only, run_with_a_failure,
  same_ids, shift_command, with_tree,
}

test "accepting changes makes no difference to a tree that has none" with scenarios {
  with_tree(() => {
    write_file("rootfs/etc/passwd", "root\n")
    stdout = "3 files, 0 unmappable; 1 subtree, 0 failed\n"
    expect run_command("shift rootfs {same_ids} --accept-changes") == CommandResult { stdout }
    for option in ["", " --accept-changes"] {
      ending = run_command("shift rootfs {same_ids}{option}")
      expect ending.exit_code == 0
        and ending.stdout == stdout
        and ending.stderr.contains("already shifted")
    }

    expect_refusal("shift rootfs --from 0:10 --to 5:10 --accept-changes", "remove")
    expect run_command("shift rootfs/etc {same_ids}")
      == CommandResult { stdout: "2 files, 0 unmappable; 1 subtree, 0 failed\n" }

    for name in ["etc/a", "usr/b", "usr/c"] { write_file("other/{name}", "") }
    command = "shift other {same_ids} --subtree-size 3 --accept-changes"
    expect_refusal("{command} --accept-changes", "--accept-changes was given twice")
    expect run_command(command)
      == CommandResult { stdout: "6 files, 0 unmappable; 2 subtrees, 0 failed\n" }
  })
}

test "a shift can be finished once the file that failed has been removed" with scenarios {
  with_tree(() => {
    _ = run_with_a_failure()
    remove_file("tree/etc/hosts")
    expect run_command(shift_command).exit_code == 1

    stdout = "left alone: ./etc/hosts\n{all_done}"
    expect run_command(accepting_command) == CommandResult { exit_code: 3, stdout }
    expect run_command(each(shift_command, accepting_command))
      == CommandResult { exit_code: 3, stdout, stderr: already_shifted }
    expect owner("tree/etc") == "10:10" and owner("tree/etc/shadow") == "10:52"
  })
}

test "other errors still fail a subtree, and what it left alone stays so" with scenarios {
  with_tree(() => {
    _ = run_with_a_failure()
    on_disk(() => io.rename("tree/etc/hosts", "hosts"))
    FileControl.chown_in.answer_next(:failed(:denied))
    expect run_command(accepting_command) == CommandResult {
      exit_code: 1,
      stdout: """
        left alone: ./etc/hosts
        failed subtree ./etc: its worker exited with code 1
            ./etc: access is denied
        10 files, 0 unmappable; 4 subtrees, 1 failed

        """,
    }

    if each(false, true) { on_disk(() => io.rename("hosts", "tree/etc/hosts")) }
    expect run_command(each(shift_command, accepting_command))
      == CommandResult { exit_code: 3, stdout: "left alone: ./etc/hosts\n{all_done}" }
  })
}

test "one accepted change doesn't excuse a later one" with scenarios {
  with_tree(() => {
    _ = run_with_a_failure()
    write_file("tree/etc/first", "")
    FileControl.chown_in.answer_next(:failed(:denied))
    _ = run_command(accepting_command)

    write_file("tree/etc/second", "")
    expect run_command(shift_command) == CommandResult {
      exit_code: 1,
      stdout: """
        left alone: ./etc/first
        failed subtree ./etc: its worker exited with code 1
            ./etc/second: added since the survey, so left alone
        10 files, 0 unmappable; 4 subtrees, 1 failed

        """,
    }
  })
}

test "whatever fails, a file that was left alone is in the next report" with scenarios {
  set_time_limit(120s)
  with_tree(() => {
    plan_only()
    _ = on_disk(() => replace_with(:file, :nothing))
    sync_tree_disk()
    ending = simulate(() => run_command(accepting_command))
    power_loss()
    was_listed = ending.stdout.contains("left alone: ")
    expect ending.exit_code != 0
    expect run_command(if was_listed { shift_command } else { accepting_command }).stdout
      == "left alone: ./home/note\n{all_done}"
  })
}

test "whatever has changed, a shift that accepts it ends, and lists just that for good" (
  items: [Item?; 4],
  interruptions: [(Operation, Interruption); 2],
) with scenarios {
  set_time_limit(120s)
  with_tree(() => {
    plan_only()
    var changed = List<Text>()
    for number, spot in Spot.all {
      if items[number] is some(item) { changed.append(on_disk(() => replace_with(spot, item))) }
    }

    sync_tree_disk()
    before = owners()
    for (operation, how) in interruptions { _ = interrupt_run(operation, how, accepting_command) }

    lines = changed.sorted().map(path => "left alone: ./{path}\n")
    for command in [accepting_command, shift_command] {
      stderr = next_warning(:shift, 4)
      exit_code = if changed.is_empty() { 0 } else { 3 }
      expect run_command(command)
        == CommandResult { exit_code, stdout: lines.join("") + all_done, stderr }
      power_loss()
    }

    for path, (user, group) in before {
      offset = if changed.has(path) { 0 } else { 10 }
      expect (path, owner(system.any_path("tree/{path}")))
        == (path, "{user + offset}:{group + offset}")
    }
  })
}
