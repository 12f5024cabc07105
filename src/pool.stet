// Runs a worker process for each subtree that isn't done, several at once, and journals the ones
// that succeed.
import children
import exec
import io
import system
import tasks
import ./journal { Claim, Journal }
import ./mapping { Direction }

pub type Cause = worker(exec.ExitStatus) | not_journaled(io.Error)

// A subtree that's left for the next run, with all that its worker wrote to standard error.
pub data Failure { number: Int, cause: Cause, error_output: List<u8> }

data Exit { number: Int, status: exec.ExitStatus, error_output: List<u8> }

// The running processes, by the numbers of their subtrees.
type Workers { processes: children.Children<Int>, error_outputs: Map<Int, List<u8>> = Map() }

fn Workers.start(edit self, tree: Str, number: Int, accepts_changes: Bool) {
  command: Command = if accepts_changes {
    "/proc/self/exe worker --accept-changes -- {exec.any_argument(tree)} {number}"
  } else {
    "/proc/self/exe worker -- {exec.any_argument(tree)} {number}"
  }

  if not @processes.add(number, exec.start(command, exec.Start { error: :pipe })) {
    panic("a run claims each subtree once")
  }
}

// A worker that couldn't be started counts as one that has exited. Returns none after a cancel.
fn Workers.next_exit(edit self) -> Exit? {
  claim if result is some(ended) {
    last children.Children<Int>.next returned some(:exited(number, ending))
      and ended.number == number
      and ended.status == ending.status
  }

  while not tasks.is_canceled() {
    match take @processes.next() {
      some(:error(number, text)) => @error_outputs.get_or_insert(number, []).extend(text)
      some(:exited(number, ending)) => {
        error_output = @error_outputs.swap_remove(number) else []
        return Exit { number, status: ending.status, error_output }
      }
      some(:output(..) | :writable(_)) => panic("a worker's only pipe is for its errors")
      none => @processes.wait()
    }
  }

  none
}

// Journals the subtree if its worker succeeded, and otherwise releases it.
fn settle(log: Journal, direction: Direction, take claimed: Claim, ended: Exit) -> Cause? {
  if ended.status is not :exited(0) {
    claimed.release()
    return :worker(ended.status)
  }

  log.mark_done(direction, take claimed) catch e { return :not_journaled(e) }
  none
}

fn cancel(take claims: List<Claim>) -> List<Failure> {
  claim every claimed in old claims {
    any failure in result { failure.number == claimed.number }
  }

  failures = claims.map(claimed => {
    Failure { number: claimed.number, cause: :worker(:canceled), error_output: [] }
  })

  for claimed in take claims { claimed.release() }
  failures
}

spec fn is_all_accounted_for(
  direction: Direction,
  subtree_count: Int,
  waiting: [Claim],
  running: [Claim],
  failures: [Failure],
) -> Bool {
  every number in 0..subtree_count {
    journal.is_journaled(direction, number)
      or (any claimed in waiting { claimed.number == number })
      or (any claimed in running { claimed.number == number })
      or any failure in failures { failure.number == number }
  }
}

// Returns the subtrees that failed, in order. One that fails doesn't stop the others.
pub fn run(
  log: Journal,
  direction: Direction,
  tree: Str,
  subtree_count: Size,
  max_workers: Int,
  accepts_changes: Bool,
) -> List<Failure> {
  require max_workers >= 1

  claim before Journal.mark_done(_, marked, claimed) {
    marked == direction
      and last Workers.next_exit returned some(ended)
      and ended.number == claimed.number
      and ended.status is :exited(0)
  }

  // No subtree is forgotten.
  claim if succeeds {
    every number in 0..subtree_count {
      journal.is_journaled(direction, number) or any failure in result { failure.number == number }
    }
  }

  var waiting = log.claim_unfinished(direction, subtree_count), running = List<Claim>()
  var workers = Workers { processes: children.Children<Int>.new(0) }
  var failures = List<Failure>()

  while waiting.size + running.size > 0 {
    invariant is_all_accounted_for(direction, subtree_count, waiting, running, failures)

    while running.size < max_workers {
      claimed = waiting.pop() else break
      workers.start(tree, claimed.number, accepts_changes)
      running.push(take claimed)
    }

    ended = workers.next_exit() else break
    position = running.find_where(claimed => claimed.number == ended.number)
      else panic("every worker has a claim")
    if settle(log, direction, running.swap_remove(position), ended) is some(cause) {
      failures.push(Failure { number: ended.number, cause, error_output: ended.error_output })
    }
  }

  // Claims are left only if the task was canceled.
  failures.append(cancel(take running))
  failures.append(cancel(take waiting))
  failures.sorted_by(failure => failure.number)
}
