// The tree that the operator named, and the place of its journal.
import error
import file_details
import io
import system
import unix
import ./journal { Journal, Plan, TreeId }
import ./marks { Mark }
import ./survey

const journal_suffix = ".idshift"

// `path` is absolute and has no links in it, so every way to name a tree finds the same journal.
pub type Tree { pub readonly path: Text, pub readonly folder: io.Folder }

pub fn Tree.open(named: Path) -> Tree {
  if file_details.metadata(named, follow: false)?.kind == :link {
    fail error.other("the tree is a symbolic link, so name the folder that it leads to")
  }

  path = io.real_path(named)
  if path == "/" {
    fail error.other("the root folder has no place beside it for a journal")
  }

  Tree { path, folder: io.Folder.open_to_edit(named) }
}

// A shifted journal would belong to the container, and its own tree could no longer use it.
pub fn check_not_journal(named: Path) {
  found = io.stat(named) catch io.Error { reason: :invalid, .. } { none }
  if found?.kind != :folder { return }  // `Tree.open` says what's wrong with it.

  path = io.real_path(named)
  if path.ends_with(journal_suffix) {
    fail error.other("the folder {path} is a journal, by its name, so it can't be shifted")
  }
}

fn Tree.journal_name(self) -> Text { "{@path}{journal_suffix}" }

pub fn Tree.journal_path(self) -> Path { system.any_path(@journal_name()) }

pub fn Tree.id(self) -> TreeId {
  created = survey.creation_time(@folder.handle) catch cause { fail @folder.error("", cause) }
  TreeId { inode: file_details.metadata_of(@folder).inode, created }
}

pub fn check_same_tree(log: Journal, plan: Plan, target: Tree) {
  if plan.tree != target.id() {
    fail error.other("the journal {log.name()} is for another tree that was once at this path")
  }
}

fn mark_on(folder: io.Folder) -> Mark? {
  marks.find(folder.handle) catch cause { fail folder.error("", cause) }
}

// For a tree that has no unfinished plan beside it.
pub fn Tree.check_not_half_shifted(self) {
  if mark_on(@folder) is some(mark) and mark is not :surveying { fail mark.refusal(@path) }
}

pub fn Tree.check_no_shift_above(self) {
  for at, byte in @path.bytes {
    if byte != '/' or at == 0 { continue }  // The root folder is never a tree.

    above = @path[..at]
    folder = io.Folder.open_to_read(system.any_path(above)) catch io.Error { reason: :denied, .. } {
      continue
    }

    if mark_on(folder) is some(mark) { fail mark.refusal(above) }
  }
}

// Returns what `walk` finds, unless it meets a marked folder or there's one above the tree. The
// tree has to be marked first, so that of two runs that begin at once on nested trees, at least one
// sees the other.
pub inline fn Tree.refuse_overlaps<T: Owned, E>(
  self,
  log: Journal,
  walk: fn() -> T fails E | survey.MarkedFolder,
) -> T {
  @check_no_shift_above()
  log.check_trusted()  // Until the mark was on, a shift above could have given the journal away.
  walk() catch survey.MarkedFolder(inner) { fail inner.mark.refusal("{@path}/{inner.path}") }
}

// `point` is spelled as the system's table spells it.
data Mount { point: Text, file_system: Text }

fn mounts_in(mount_table: Str) -> List<Mount> {
  mount_table.split('\n').filter_map(line => {
    (_, details) = line.cut_text(" - ")
    Mount { point: try line.split(' ').get(4), file_system: (try details).cut(' ').0 }
  })
}

fn escaped(path: Str) -> Text {
  path.replace(`\`, `\134`).replace(" ", `\040`).replace("\t", `\011`).replace("\n", `\012`)
}

fn read_mount_table() -> Text { system.decode_file_name(io.read("/proc/self/mountinfo")) }

// Returns the first mount point that's below the folder at `path`.
fn mount_below(path: Str, mount_table: Str) -> Text? {
  prefix = "{escaped(path)}/"
  mounts_in(mount_table).first_where(mount => mount.point.starts_with(prefix))?.point
}

// A folder is on the nearest mount at or above it, and on the last if there are several there.
fn is_in_memory(path: Str, mount_table: Str) -> Bool {
  inside = "{escaped(path)}/"
  above =
    mounts_in(mount_table).filter(mount => inside.starts_with("{mount.point.trim_suffix("/")}/"))
  nearest = above.sorted_by(mount => mount.point.size).last() else return false
  nearest.file_system is "tmpfs" | "ramfs" | "devtmpfs" | "rootfs"
}

// A mount brings in files that aren't the container's, and hides ones that are. Device numbers
// wouldn't show a bind mount, so this asks the system's table.
pub fn Tree.check_no_mounts(self) {
  if mount_below(@path, read_mount_table()) is some(mount_point) {
    fail error.other("something is mounted inside the tree. Unmount {mount_point} first")
  }
}

// If a restart wiped the journal and not the tree, shifted files would be surveyed afresh.
pub fn Tree.check_journal_will_last(self) {
  mount_table = read_mount_table()
  if is_in_memory(@journal_name(), mount_table) and not is_in_memory(@path, mount_table) {
    advice = system.unquoted_line("Mount the tree in a folder that's on a disk")
    fail error.other("{@journal_name()} is in memory, and wouldn't outlast a restart. {advice}")
  }
}
