// The trees and journals that a run or a worker won't trust.
import file_details
import io
import system
import server/scenarios { read_file, remove_file, run_command, write_file }
import ./support/machine { expect_refusal, on_disk, owner, owners, set_mounts }
import ./support/small_tree {
  accepting_undo, expect_shifted_by, finish_shift, make_tree, run_with_a_failure, shift_command,
  with_tree,
}

table FileSystem | is_in_memory: Bool {
  ext4           | false
  overlay        | false
  tmpfs          | true
  ramfs          | true
}

// What's mounted at each place. Of several at one place, the last covers the others.
type Stack = List<FileSystem> where it.size <= 2

data Mounts { root: FileSystem, holder: Stack, tree: Stack, journal: Stack, elsewhere: Stack }

fn Mounts.lines(self, is_root_last: Bool) -> Text {
  var places: List<(Text, List<FileSystem>)> = [
    ("/here", @holder),
    ("/here/tree", @tree),
    ("/here/tree.idshift", @journal),
    ("/here/tre", @elsewhere),
  ]

  places.insert(if is_root_last { places.size } else { 0 }, ("/", [@root]))
  places
    .flat_map(((place, stack)) => {
      stack.map(kind => "26 1 0:24 / {place} rw shared:1 - {kind.name} none rw\n")
    })
    .join("")
}

type Distrust = linked | writable | other_tree | lost_plan | damaged | mount | in_memory

// Returns part of the refusal that this should cause.
fn cause_distrust(distrust: Distrust) -> Str {
  match distrust {
    :linked => {
      on_disk(() => io.rename("tree.idshift", "moved"))
      on_disk(() => file_details.make_symlink("moved", "tree.idshift"))
      "is a symbolic link"
    }
    :writable => {
      on_disk(() => file_details.chmod("tree.idshift", 0o777))
      "another user can write"
    }
    :other_tree => {
      on_disk(() => {
        io.rename("tree", "earlier")
        io.make_folders("tree")
        for name in ["etc", "home", "usr"] { io.rename("earlier/{name}", "tree/{name}") }
      })

      "is for another tree"
    }
    :lost_plan => {
      remove_file("tree.idshift/plan")
      "is damaged"
    }
    :damaged => {
      write_file("tree.idshift/subtree-3", "junk")
      "is damaged"
    }
    :mount => {
      set_mounts(["/", "/here/tree/etc"])
      "Unmount"
    }
    :in_memory => {
      mounts = Mounts { root: :ext4, holder: [:tmpfs], tree: [:ext4], journal: [], elsewhere: [] }
      write_file("/proc/self/mountinfo", mounts.lines(is_root_last: false))
      "wouldn't outlast a restart"
    }
  }
}

test "a journal isn't used for another tree at the same path" with scenarios {
  with_tree(() => {
    finish_shift()
    on_disk(() => io.rename("tree", "earlier"))
    make_tree()
    expect_refusal(shift_command, "is for another tree")
    expect_shifted_by(0)
  })
}

test "a worker refuses a tree that was swapped for the surveyed one" with scenarios {
  with_tree(() => {
    _ = run_with_a_failure()

    // The unfinished subtree's files are the surveyed ones, so only the tree's top gives it away.
    on_disk(() => {
      io.rename("tree", "earlier")
      io.make_folders("tree")
      io.rename("earlier/etc", "tree/etc")
    })

    expect_refusal("worker tree 0", "is for another tree")
    expect owner("tree/etc") == "0:0"
  })
}

test "a worker refuses a subtree that isn't in a finished survey" with scenarios {
  with_tree(() => {
    _ = run_with_a_failure()
    on_disk(() => io.copy_file("tree.idshift/subtree-0", "tree.idshift/subtree-4"))
    expect_refusal("worker tree 4", "there's no subtree 4")

    for name in ["plan", "done-1", "done-2", "done-3"] { remove_file("tree.idshift/{name}") }
    expect_refusal("worker tree 0", "hasn't been surveyed")
    expect owner("tree/etc") == "0:0"
  })
}

test "a link that was planted in the journal's place isn't followed" with scenarios {
  with_tree(() => {
    folder = each("other", "tree/etc")
    on_disk(() => {
      io.make_folders("other")
      file_details.make_symlink(system.any_path(folder), "tree.idshift")
    })

    expect_refusal(shift_command, "tree.idshift is a symbolic link")
    expect read_file("{folder}/plan") is none
    expect_shifted_by(0)
  })
}

test "a tree may be a mount, but may not hold one" with scenarios {
  with_tree(() => {
    set_mounts(["/", "/here/tree/etc/hosts"])
    expect_refusal(shift_command, "Unmount /here/tree/etc/hosts")
    expect_shifted_by(0)

    set_mounts(["/", "/here/tree", "/here/tree2/proc"])
    finish_shift()
  })
}

test "a tree on a disk isn't shifted twice because a restart wiped its journal" with scenarios {
  with_tree(() => {
    write_file(
      "/proc/self/mountinfo",
      """
        26 1 0:24 / / rw - ext4 /dev/vda rw
        27 26 0:25 / /here rw - tmpfs tmpfs rw
        28 27 0:26 / /here/tree rw - ext4 /dev/vdb rw

        """,
    )
    _ = run_command(shift_command)
    on_disk(() => io.remove_tree("tree.idshift"))  // As a restart would.
    ending = run_command(shift_command)
    expect_shifted_by(0)
    expect ending.exit_code == 2 and ending.stderr.contains("wouldn't outlast a restart")
  })
}

test "a tree is shifted just if its journal will last as long as it does" (
  mounts: Mounts,
  is_root_last: Bool,
) with scenarios {
  set_time_limit(120s)
  with_tree(() => {
    write_file("/proc/self/mountinfo", mounts.lines(is_root_last))
    holder = mounts.holder.last() else mounts.root
    does_tree_last = not (mounts.tree.last() else holder).is_in_memory
    does_journal_last = not (mounts.journal.last() else holder).is_in_memory
    if does_tree_last and not does_journal_last {
      expect_refusal(shift_command, "wouldn't outlast a restart")
      expect_shifted_by(0)
    } else {
      finish_shift()
    }
  })
}

test "an undo refuses the trees and journals that a shift wouldn't trust" with scenarios {
  with_tree(() => {
    finish_shift()
    reason = cause_distrust(each(Distrust.all))
    before = owners()
    expect_refusal(accepting_undo, reason)
    expect owners() == before
  })
}
