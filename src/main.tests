// Runs the real main, and its real workers, on a simulated machine. The tests here are about the
// command line. scenes/ has the others by subject, and scenes/support/ has what they share.
import file_details
import io
import server/scenarios { write_file }
import ./imitated_attributes { WithCapabilitiesAndLists }
import ./helpers { process_status }
import ./scenes/support/machine { expect_refusal, on_disk, set_mounts }
import ./scenes/support/small_tree {
  accepting_undo, expect_shifted_by, finish_shift, same_ids, shift_command, with_tree,
}

// Stands in for the system's sync program. That works where std declines to, but in a run with the
// fault `unsupported`, nothing can sync the whole simulated disk, so there this does nothing.
fn sync_program() -> u8 {
  folder = io.Folder.open_to_edit("tree") catch _ { return 1 }
  if FileControl.sync_filesystem(folder.handle) is :done | :failed(:invalid) { 0 } else { 1 }
}

// The simulated disk has no capabilities or access control lists, unless they're imitated.
pub type Attributes = plain | imitated

fn run_idshift(attributes: Attributes) -> u8 {
  match attributes {
    :plain => main()
    :imitated => with FileInfo = WithCapabilitiesAndLists {},
        FileControl = WithCapabilitiesAndLists {} {
      main()
    }
  }
}

pub fn with_machine(attributes: Attributes, scene: fn()) {
  scenarios.run(
    () => run_idshift(attributes),
    autostart: false,
    other_programs: name => if name == "sync" { sync_program() } else { run_idshift(attributes) },
    () => {
      set_mounts(["/", "/proc"])
      write_file("/proc/self/status", process_status())
      scene()
    },
  )
}

test "a mistake in the command changes nothing" with scenarios {
  with_tree(() => {
    expect_refusal("shift tree --from 0:100", "--to")
    expect_refusal("shift tree --from 0 --to 10:100", "START:COUNT")
    expect_refusal("shift tree --from 0:9,9:9 --to 10:9,18:9", "overlap")
    expect_refusal("{shift_command} --to-groups 10:9,18:9", "overlap")
    expect_refusal("shift tree --from 0:9 --to 9:9 -j 0", "at least 1")
    expect_refusal("shift nowhere --from 0:9 --to 9:9", "no such file or folder")
    expect_refusal("shift tree/usr/su --from 0:9 --to 9:9", "folder")
    expect_refusal("shift / --from 0:9 --to 9:9", "no place beside it")
    on_disk(() => file_details.make_symlink("tree", "alias"))
    expect_refusal("shift alias --from 0:9 --to 9:9", "symbolic link")
    on_disk(() => file_details.make_symlink("/here", "tree/up"))
    expect_refusal("shift tree/up/tree --from 0:9 --to 9:9", "access is denied")
    expect_refusal("worker tree 0", "no such file or folder")
    expect_shifted_by(0)
  })
}

test "a refused command says what's wrong with it" with scenarios {
  with_tree(() => {
    write_file("rootfs/etc/passwd", "root\n")
    expect_refusal("shift rootfs --from 0:10,10:10 --to 100:10,109:10", "overlap")
    expect_refusal("shift rootfs --from 1:4294967295 --to 0:4294967295", "4294967294")
    expect_refusal("shift rootfs {same_ids} --workers 0", "at least 1")
    expect_refusal("shift nowhere {same_ids}", "no such file or folder")
  })
}

test "ranges aren't dropped because their option was given twice" with scenarios {
  with_tree(() => {
    option = each("--from", "--to", "--from-groups", "--to-groups")
    command = "shift tree --from 0:100 --to 10:100 --from-groups 0:100 --to-groups 10:100"
    expect_refusal("{command} {option} 1:100", "{option} was given twice")
    expect_shifted_by(0)
  })
}

test "a mistake in an undo's command changes nothing" with scenarios {
  with_tree(() => {
    finish_shift()
    expect_refusal("undo tree --from 10:100 --to 0:100", "--from")
    expect_refusal("undo tree --workers 0", "at least 1")
    expect_refusal("{accepting_undo} --accept-changes", "--accept-changes was given twice")
    on_disk(() => file_details.make_symlink("tree", "alias"))
    expect_refusal("undo alias", "symbolic link")
    expect_shifted_by(10)
  })
}
