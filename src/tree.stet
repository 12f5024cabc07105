// The tree that the operator named, and the place of its journal.
import error
import file_details
import io
import system
import unix
import ./journal { TreeId }
import ./survey

// `path` is absolute and has no links in it, so every way to name a tree finds the same journal.
pub type Tree { pub readonly path: Text, pub readonly folder: io.Folder }

pub fn Tree.open(named: Path) -> Tree {
  if file_details.metadata(named, follow: false)?.kind == :link {
    fail error.other("the tree is a symbolic link, so name the folder that it leads to")
  }

  path = io.real_path(named)
  if path == "/" {
    fail error.other("the root folder has no place beside it for a journal")
  }

  Tree { path, folder: io.Folder.open_to_edit(named) }
}

pub fn Tree.journal_path(self) -> Path { system.any_path("{@path}.idshift") }

pub fn Tree.id(self) -> TreeId {
  created = survey.creation_time(@folder.handle) catch cause { fail @folder.error("", cause) }
  TreeId { inode: file_details.metadata_of(@folder).inode, created }
}

// Returns the first mount point that's below the folder at `path`, as the table spells it.
fn mount_below(path: Str, mount_table: Str) -> Text? {
  escaped =
    path.replace(`\`, `\134`).replace(" ", `\040`).replace("\t", `\011`).replace("\n", `\012`)
  for line in mount_table.split('\n') {
    mount_point = line.split(' ').get(4) else continue
    if mount_point.starts_with("{escaped}/") { return copy mount_point }
  }

  none
}

// A mount brings in files that aren't the container's, and hides ones that are. Device numbers
// wouldn't show a bind mount, so this asks the system's table.
pub fn Tree.check_no_mounts(self) {
  mount_table = system.decode_file_name(io.read("/proc/self/mountinfo"))
  if mount_below(@path, mount_table) is some(mount_point) {
    fail error.other("something is mounted inside the tree. Unmount {mount_point} first")
  }
}
