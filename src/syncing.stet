// Makes a worker's changes durable, before it reports success.
import exec
import io
import system
import unix
import ./long_paths
import ./problems { Problem, Reason }
import ./survey { Subtree }

fn sync_with_owner(handle: system.OpenFile) {
  if Disk.sync(handle, whole: true) is :failed(cause) { fail Reason.failed(cause) }
}

// `sync_tree` won't do here, since it promises only contents and names, and not owners.
fn sync_each(tree: io.Folder, subtree: Subtree, changed: Set<Text>) {
  for record in subtree.records {
    if changed.has(record.path) { continue }
    long_paths.reach(tree, record.path, (folder, path) => {
      survey.with_handle(folder, path, record.kind, sync_with_owner)
    })
  }
}

// std declines to sync a whole file system where that might fail silently, as on an overlay or an
// older kernel. Yet it's the only way to cover links and devices. So the system's own program does
// it, and the files and folders are then synced one by one, which does report a failure.
fn sync_in_two_steps(tree: io.Folder, subtree: Subtree, problems: [Problem]) {
  options = exec.Start { error: :inherit }
  ending = exec.run("sync -f -- {exec.any_argument(tree.name)}", options) catch _ {
    fail Reason.not_synced
  }

  if ending.status is not :exited(0) { fail Reason.not_synced }
  changes = problems.filter(problem => problem.reason.is_change())
  sync_each(tree, subtree, Set.of(changes.map(problem => copy problem.path)))
}

pub fn make_durable(tree: io.Folder, subtree: Subtree, problems: [Problem]) {
  claim never uses files except [files.read, FileControl.sync_filesystem, Disk.sync, exec.run]
  claim if succeeds {
    FileControl.sync_filesystem returned :done
      or (any exec.run returned ending { ending.status is :exited(0) }) and sync_each returned _
  }

  claim if fails Reason(reason) { not reason.is_change() }

  match FileControl.sync_filesystem(tree.handle) {
    :done => {}
    :failed(:invalid) => sync_in_two_steps(tree, subtree, problems)
    :failed(cause) => fail Reason.failed(cause)
    :timed_out | :canceled | :malformed => fail Reason.not_synced
  }
}

pub inline fn sync_subtree(tree: io.Folder, subtree: Subtree, edit problems: List<Problem>) {
  make_durable(tree, subtree, problems) catch e {
    reason = match e {
      Reason(own) => own
      io.Error(error) => Reason.failed(error.reason)
    }

    problems.push(Problem { path: subtree.root, reason })
    prove not problems[problems.size - 1].reason.is_change()
  }
}
