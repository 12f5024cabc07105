// Ways to set up and look at the simulated machine that a scenario runs on.
import file_details
import io
import system
import unix
import server/scenarios { main_host, run_command, write_file }
import /src/helpers { owner_at }

// Runs a step of a test on the simulated machine's disk.
pub fn on_disk<R>(step: fn() -> R fails io.Error) -> R {
  main_host().run_function(() => step() catch e { panic("a test's own step failed: {e}") })
}

pub fn sync_tree_disk() {
  expect on_disk(() => FileControl.sync_filesystem(io.Folder.open_to_edit("tree").handle)) == :done
}

pub fn set_mounts(mount_points: [Str]) {
  lines = mount_points.map(mount_point => "26 1 0:24 / {mount_point} rw - ext4 /dev/vda rw\n")
  write_file("/proc/self/mountinfo", lines.join(""))
}

pub fn owner(path: Path) -> Text { on_disk(() => owner_at(path)) }

// The folder, whose own path is empty, and all that's below it.
fn metadata_below(top: Path) -> List<(Text, unix.Metadata)> {
  on_disk(() => {
    folder = io.Folder.open_to_read(top)
    paths: List<Text> = [""] + folder.walk("", _ => true).map(entry => copy entry.name)
    paths.map(path => {
      (copy path, file_details.metadata_in(folder, path) else panic("it was just listed"))
    })
  })
}

// Every user and group in the tree, by path.
pub fn owners() -> Map<Text, (Int, Int)> {
  Map.of(metadata_below("tree"), ((path, found)) => (copy path, (found.user, found.group)))
}

// Everything in the working folder, with when it last changed.
pub fn change_times() -> List<(Text, Int, system.FileTime)> {
  metadata_below(".").map(((path, found)) => (copy path, found.inode, found.changed))
}

pub fn names_in(folder: Path) -> List<Text> { on_disk(() => io.list_names(folder)) }

// The simulated machine has a folder named data from the start.
pub fn expect_nothing_beside_tree() { expect names_in(".") == ["data", "tree"] }

pub fn expect_refusal(arguments: Str, reason: Str) {
  ending = run_command(arguments)
  expect ending.exit_code == 2 and ending.stdout == "" and ending.stderr.contains(reason)
}
