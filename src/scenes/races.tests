// Two runs at once, on one tree or on nested ones. interrupted_discards.tests has a discard's.
import sim
import system
import tasks
import server/scenarios { CommandResult, read_file, run_command, wait }
import ./support/machine { owner }
import ./support/small_tree {
  all_done, already_shifted, command_for, expect_shifted_by, run_with_a_failure, shift_command,
  undo_command, with_tree,
}

type Delay = Int where -300 <= it <= 300

test "of two runs at once, one may be refused, and every file is shifted once" with scenarios {
  set_time_limit(120s)
  with_tree(() => {
    endings = simulate(only: [], () => tasks.map_index(2, _ => run_command(shift_command)))
    finished = CommandResult { stdout: all_done }
    refused = CommandResult { exit_code: 2, stderr: "idshift: another run is shifting this tree\n" }
    late = CommandResult { ..finished, stderr: already_shifted }
    expect endings.has(finished) and (endings.has(refused) or endings.has(late))
    expect_shifted_by(10)
  })
}

test "of two runs at once on nested trees, each shifts all of its files or none" (head_start: Delay)
    with scenarios {
  set_time_limit(120s)
  with_tree(() => {
    runs: List<(Text, Int)> = [("tree", -head_start), ("tree/etc", head_start)]
    endings = simulate(only: [], () => tasks.map(runs, ((tree, delay)) => {
      wait(Duration.from_ms(max(delay, 0)))
      run_command("shift {tree} --from 0:200 --to 10:200")
    }))

    offset = 10 * endings.count(ending => ending.exit_code != 2)
    for name in ["tree/etc", "tree/etc/hosts"] {
      expect owner(system.any_path(name)) == "{offset}:{offset}"
    }

    expect owner("tree/etc/shadow") == "{offset}:{offset + 42}"
  })
}

test "of a shift and an undo at once, one may be refused, and neither is left half done" (
  head_start: Delay,
) with scenarios {
  set_time_limit(120s)
  with_tree(() => {
    _ = run_with_a_failure()
    runs: List<(Text, Int)> = [(shift_command, -head_start), (undo_command, head_start)]
    [shifting, undoing] = simulate(only: [], () => tasks.map(runs, ((command, delay)) => {
      wait(Duration.from_ms(max(delay, 0)))
      run_command(command)
    })) else panic("there are two runs")

    expect [(0, 0), (0, 2), (2, 0)].has((shifting.exit_code, undoing.exit_code))
    expect_shifted_by(if read_file("tree.idshift/undo") is none { 10 } else { 0 })
  })
}

test "of an undo and a shift at once on nested trees, neither works on the other's files" (
  head_start: Delay,
) with scenarios {
  set_time_limit(120s)
  with_tree(() => {
    expect run_command(command_for("tree/etc")).exit_code == 0
    runs: List<(Text, Int)> = [
      ("undo tree/etc", -head_start),
      ("shift tree --from 0:200 --to 200:200", head_start),
    ]
    [undoing, shifting] = simulate(only: [], () => tasks.map(runs, ((command, delay)) => {
      wait(Duration.from_ms(max(delay, 0)))
      run_command(command)
    })) else panic("there are two runs")

    expect undoing.exit_code is 0 | 2 and shifting.exit_code is 0 | 2
    offset = (if undoing.exit_code == 0 { 0 } else { 10 })
      + if shifting.exit_code == 0 { 200 } else { 0 }
    expect owner("tree/etc") == "{offset}:{offset}"
      and owner("tree/etc/shadow") == "{offset}:{offset + 42}"
  })
}

test "a survey has no stale owner from an undo inside the tree that ends meanwhile" with scenarios {
  set_time_limit(120s)
  with_tree(() => {
    expect run_command(command_for("tree/etc")).exit_code == 0
    FileControl.chown_in.answer_next(:failed(:full))
    expect run_command("undo tree/etc").exit_code == 1

    operation = each(1..=100)
    (ending, _) = sim.pause_at_file_operation(
      operation,
      1m,
      () => run_command("shift tree --from 0:200 --to 200:200"),
      _ => run_command("undo tree/etc"),
    )

    if operation == 100 { expect ending.exit_code == 2 }  // So it had met the mark by then.
    if ending.exit_code != 2 {
      expect ending.exit_code == 0 and owner("tree/etc") == "200:200"
    }
  })
}
