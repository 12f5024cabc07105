// The workers here are scripts. The tests in scenes/ run real ones.
import clock { FakeRandom }
import exec { FakeExec, FakeStreams, Script, Scripts }
import net
import system { FakeDisk }
import unix { FakeProcess }

with Fs, Disk, FileInfo, FileControl = FakeDisk.new(),
  Exec, Scripts = FakeExec.new(),
  Net = FakeStreams.new(),
  Process = FakeProcess.new(),
  Random = FakeRandom.new()

fn run_scripts(
  scripts: [Script],
  max_workers: Int,
  direction: Direction = :shift,
) -> List<Failure> {
  for number, script in scripts { Exec.register("/proc/self/exe", script, ["{number}"]) }
  log = Journal.open_or_create("journal")
  run(log, direction, "tree", scripts.size, max_workers, accepts_changes: false)
}

fn is_done(number: Int) -> Bool { Journal.open_or_create("journal").is_done(:shift, number) }

fn taking(time: Duration, code: Int = 0) -> Script { Script { steps: [:sleep(time)], code } }

test "as many workers run at once as are allowed, and no more" {
  (max_workers, time) = each((1, 60s), (2, 30s), (4, 20s), (99, 10s))
  began = Clock.monotonic()
  expect run_scripts(List.filled(6, taking(10s)), max_workers) == []
  expect time <= Clock.monotonic() - began < time + 1s
}

test "a slow worker doesn't hold up the others" {
  began = Clock.monotonic()
  expect run_scripts([taking(30s), taking(10s), taking(10s), taking(10s)], 2) == []
  expect Clock.monotonic() - began < 31s
}

// The exit codes that have been seen. std/children asks for each one more than once.
fn exit_codes(answers: [Exec.wait]) -> List<Int> {
  var codes = answers.filter_map(answer => if answer is :exited(code) { code } else { none })
  codes.dedup()
  codes
}

test "a worker's successful exit comes before its subtree's journal entry" {
  // They end in the order 2, 1, 3, 4, 0, so that successes and failures take turns.
  scripts = [taking(5s), taking(2s, code: 7), taking(1s), taking(3s), taking(4s, code: 8)]
  (direction, entry) = each((Direction.shift, "done"), (:undo, "undone"))
  _ = run_scripts(scripts, 5, direction)

  // A draft is the first step of a save.
  expect Disk.draft.calls.map(call => call.args.name.utf8_lossy())
    == ["{entry}-2", "{entry}-3", "{entry}-0"]
  expect before Disk.draft(_, name) {
    codes = exit_codes(Exec.wait.calls.filter_map(call => call.result))
    match name.utf8_lossy().trim_prefix(entry) {
      "-2" => codes == [0]
      "-3" => codes == [0, 7, 0]
      else => codes == [0, 7, 0, 8, 0]
    }
  }
}

fn complaining(first: Str, second: Str, code: Int) -> Script {
  Script { steps: [:stderr(first), :sleep(1s), :stderr(second)], code }
}

test "each failure has its own worker's errors, and only failures run again" {
  scripts = [complaining("a", "b", 3), complaining("c", "d", 0), complaining("e", "f", 1)]
  expect run_scripts(scripts, 3) == [
    Failure { number: 0, cause: :worker(:exited(3)), error_output: "ab".bytes },
    Failure { number: 2, cause: :worker(:exited(1)), error_output: "ef".bytes },
  ]
  expect not is_done(0) and is_done(1) and not is_done(2)

  expect run_scripts(List.filled(3, Script {}), 3) == []
  expect Exec.calls.map(words => copy words[4]) == ["0", "1", "2", "0", "2"]
}

test "failures are in the order of their subtrees, whichever ended first" {
  failures = run_scripts([taking(3s, code: 1), taking(1s, code: 1), taking(2s, code: 1)], 3)
  expect failures.map(failure => failure.number) == [0, 1, 2]
}

test "a worker that can't start is a failure" {
  [failure] = run_scripts([Script { runnable: false }, Script {}], 1) else panic("expected one")
  expect failure.cause == :worker(:not_runnable) and not is_done(0) and is_done(1)
}

test "a success that can't be journaled is a failure" {
  Disk.draft.answer_next(:failed(:full))
  [failure] = run_scripts([Script {}, Script {}], 1) else panic("expected one")
  expect failure.cause is :not_journaled(io.Error { reason: :full, .. })
  expect not is_done(0) and is_done(1)
}

test "a cancel releases the running and the waiting subtrees" {
  failures = tasks.limit_waits(5s, () => run_scripts([taking(1s), taking(1h), taking(1s)], 1))
  expect failures.map(failure => failure.number) == [1, 2]
  expect is_done(0) and not is_done(1) and not is_done(2)
}
