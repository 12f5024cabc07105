import exec { Script }
import system
import unix
import ./creation_times { WithCreationTimes }
import ./helpers { mode_at, owner_at, process_status, shift_between, translation }
import ./imitated_attributes {
  WithCapabilitiesAndLists, capability_for, set_capability, survey_whole_tree,
}
import ./reowning

with reowning

fn add_file(path: Path, user: u16, group: u16) {
  io.save(path, "")
  file_details.chown(path, user, group)
}

// Surveys a small tree as one subtree, after `extend` has added to it.
pub fn surveyed(extend: fn() fails io.Error) -> Subtree {
  Fs.write_file("/proc/self/status", process_status())
  io.make_folders("tree/etc")
  add_file("tree/etc/hosts", 1, 2)
  add_file("tree/note", 3, 3)
  extend()
  io.sync_tree(".")
  survey_whole_tree()
}

// The mappings overlap, so a second shift would show.
pub fn work(subtree: Subtree) -> List<Problem> {
  shift_subtree(io.Folder.open_to_edit("tree"), shift_between("0:100", "10:100"), subtree, Set())
}

test "files and folders are shifted once, however often the worker runs" {
  subtree = surveyed(() => {})
  for _ in 0..each(1, 3) { expect work(subtree) == [] }
  expect owner_at("tree") == "10:10" and owner_at("tree/etc") == "10:10"
  expect owner_at("tree/etc/hosts") == "11:12" and owner_at("tree/note") == "13:13"
}

test "a file with two names is shifted once" {
  expect work(surveyed(() => file_details.make_hard_link("tree/note", "tree/etc/note"))) == []
  expect owner_at("tree/note") == "13:13"
}

test "a link is shifted, and what it leads to isn't" {
  add_file("outside", 5, 5)
  expect work(surveyed(() => file_details.make_symlink("../outside", "tree/link"))) == []
  expect owner_at("tree/link") == "10:10" and owner_at("outside") == "5:5"
}

test "a file keeps its user and its group if either doesn't map" {
  (user, group) = each((u16(100), u16(1)), (1, 100), (100, 100))
  expect work(surveyed(() => add_file("tree/stray", user, group))) == []
  expect owner_at("tree/stray") == "{user}:{group}"
}

test "the new owners survive a power loss" {
  Fs.syncs_like_mac = each(false, true)
  Exec.register("sync", Script {})  // It does nothing here, so each file has to be synced.
  expect work(surveyed(() => {})) == []
  Disk.restart(each(0..6))
  expect owner_at("tree/etc/hosts") == "11:12" and owner_at("tree") == "10:10"
}

test "a failed sync is a problem" {
  subtree = surveyed(() => {})
  FileControl.sync_filesystem.answer_next(:failed(:full))
  expect work(subtree) == [Problem { path: "", reason: :failed(:full) }]
}

test "a file that's gone doesn't keep the others from being synced one by one" {
  Fs.syncs_like_mac = true
  Exec.register("sync", Script {})
  subtree = surveyed(() => {})
  io.remove("tree/etc/hosts")
  expect work(subtree) == [Problem { path: "etc/hosts", reason: :gone(:missing) }]
  Disk.restart(each(0..6))
  expect owner_at("tree/note") == "13:13"
}

test "a failure of the sync program is a problem" {
  Fs.syncs_like_mac = true
  Exec.register("sync", each(Script { code: 1 }, Script { runnable: false }))
  expect work(surveyed(() => {})) == [Problem { path: "", reason: :not_synced }]
  expect Exec.calls == [["sync", "-f", "--", "tree"]]
}

type Change = replaced | new_user | new_group

test "a file that was replaced or given away since the survey is left alone" {
  subtree = surveyed(() => {})
  match each(Change.all) {
    :replaced => add_file("tree/etc/hosts", 1, 2)
    :new_user => file_details.chown("tree/etc/hosts", 50, 2)
    :new_group => file_details.chown("tree/etc/hosts", 1, 50)
  }

  before = owner_at("tree/etc/hosts")
  expect work(subtree) == [Problem { path: "etc/hosts", reason: :changed }]
  expect owner_at("tree/etc/hosts") == before and owner_at("tree/note") == "13:13"
}

test "a folder that was given away since the survey is left alone, but not what's in it" {
  subtree = surveyed(() => {})
  (user, group) = each((50, 0), (0, 50))
  file_details.chown("tree/etc", user, group)
  expect work(subtree) == [Problem { path: "etc", reason: :changed }]
  expect owner_at("tree/etc") == "{user}:{group}" and owner_at("tree/etc/hosts") == "11:12"
}

test "a link that has taken the inode number of a folder is left alone" {
  var subtree = surveyed(() => file_details.make_symlink("note", "tree/link"))
  edit link = subtree.records.first_where(record => record.path == "link") else panic("it's there")
  link.kind = :folder
  expect work(subtree).has(Problem { path: "link", reason: :changed })
  expect owner_at("tree/link") == "0:0"
}

test "a file that was added or removed since the survey is a problem" {
  subtree = surveyed(() => {})
  io.rename("tree/note", "tree/etc/moved")
  expect work(subtree) == [
    Problem { path: "note", reason: :gone(:missing) },
    Problem { path: "etc/moved", reason: :added },
  ]
  expect owner_at("tree/etc/moved") == "3:3"
}

test "a folder that can't be searched for added files is a problem" {
  subtree = surveyed(() => {})
  Fs.list.answer_next(:failed(:denied))
  expect work(subtree) == [Problem { path: "", reason: :failed(:denied) }]
}

test "an unmappable file that has changed since the survey is a problem too" {
  subtree = surveyed(() => add_file("tree/stray", 100, 1))
  match each(Change.all) {
    :replaced => add_file("tree/stray", 100, 1)
    :new_user => file_details.chown("tree/stray", 1, 1)
    :new_group => file_details.chown("tree/stray", 100, 2)
  }

  before = owner_at("tree/stray")
  expect work(subtree) == [Problem { path: "stray", reason: :changed }]
  expect owner_at("tree/stray") == before and owner_at("tree/note") == "13:13"
}

test "a folder that has taken an unmappable file's place doesn't hide what's in it" {
  subtree = surveyed(() => add_file("tree/stray", 100, 1))
  io.remove("tree/stray")
  expect work(subtree) == [Problem { path: "stray", reason: :gone(:missing) }]

  io.make_folders("tree/stray")
  add_file("tree/stray/unshifted", 1, 1)
  expect work(subtree) == [Problem { path: "stray", reason: :changed }]
}

test "a link that has taken a folder's place isn't followed" {
  subtree = surveyed(() => {})
  io.rename("tree/etc", "elsewhere")
  file_details.make_symlink("../elsewhere", "tree/etc")
  expect work(subtree).has(Problem { path: "etc", reason: :changed })
  expect owner_at("elsewhere") == "0:0" and owner_at("elsewhere/hosts") == "1:2"
}

test "set-ID bits are kept, even if a worker was stopped before it put them back" {
  subtree = surveyed(() => {
    file_details.chmod("tree/note", 0o6755)
    file_details.chmod("tree/etc", 0o2775)
  })

  if each(false, true) {
    file_details.chown("tree/note", 13, 13)
    expect mode_at("tree/note") == 0o755
  }

  expect work(subtree) == []
  expect mode_at("tree/note") == 0o6755 and mode_at("tree/etc") == 0o2775
}

test "either set-ID bit is kept by itself, on a program or a pipe" {
  mode = each(0o4755, 0o2755)
  subtree = surveyed(() => {
    file_details.make_pipe("tree/pipe", 0o600)
    file_details.chmod("tree/pipe", mode)
    file_details.chmod("tree/note", mode)
  })

  expect work(subtree) == []
  expect mode_at("tree/note") == mode and mode_at("tree/pipe") == mode
}

test "a set-group-ID folder is shifted even if a file has been added to it" {
  subtree = surveyed(() => file_details.chmod("tree/etc", 0o2775))
  add_file("tree/etc/new", 1, 1)
  expect work(subtree) == [Problem { path: "etc/new", reason: :added }]
  expect owner_at("tree/etc") == "10:10" and owner_at("tree/etc/new") == "1:1"
}

test "a set-ID program that has changed since the survey isn't given its bits again" {
  subtree = surveyed(() => file_details.chmod("tree/note", 0o4755))
  is_rewritten = each(true, false)
  mode = if is_rewritten { 0o755 } else { 0o777 }
  file_details.chmod("tree/note", mode)
  if is_rewritten { io.append_lines("tree/note", "exec sh\n") }

  expect work(subtree) == [Problem { path: "note", reason: :changed }]
  expect mode_at("tree/note") == mode
}

// Writes over a file in place and puts its time back, as `cp -p` does where all files have one
// time.
pub fn rewrite(path: Path, contents: [u8]) {
  file = io.open_to_write(path)
  modified = file_details.metadata_of(file).modified
  file.resize(0)
  file.add(contents)
  file_details.set_metadata(file, modified: modified)
}

test "a rewritten program isn't given the old one's bits, even if it has the old one's time" {
  subtree = surveyed(() => file_details.chmod("tree/note", 0o4755))
  file_details.chmod("tree/note", 0o755)
  rewrite("tree/note", "exec sh\n")

  expect work(subtree) == [Problem { path: "note", reason: :changed }]
  expect mode_at("tree/note") == 0o755
}

// Surveys the small tree with this capability on etc/hosts. The worker here runs on the plain fake
// disk, so it finds the capability gone.
fn surveyed_with_capability(root: u32?) -> Subtree {
  surveyed(() => set_capability("tree/etc/hosts", capability_for(root)))
}

// The fake disk can't store a capability, so its answers are scripted.
test "a capability is put back, and the root of its namespace is shifted if that maps" {
  cases: List<(u32?, u32?)> = [(none, none), (5, 15), (500, 500)]
  (before, after) = cases[each(0..3)]
  subtree = surveyed_with_capability(before)

  // The root is a user, so the groups' mapping has no say, whether or not it has that ID.
  groups = translation(each("0:4", "0:1000"), "7000:1000")
  shift = Shift { users: translation("0:100", "10:100"), groups }
  FileControl.set_attribute.answer_next(:done)
  expect shift_subtree(io.Folder.open_to_edit("tree"), shift, subtree, Set()) == []
  [_, call] = FileControl.set_attribute.calls else panic("expected the test's call, and one more")
  expect call.args.name == "security.capability" and call.args.data == capability_for(after)
}

test "a capability that can't be put back is a problem" {
  subtree = surveyed_with_capability(none)
  FileControl.set_attribute.answer_next(:failed(:denied))
  expect work(subtree) == [Problem { path: "etc/hosts", reason: :failed(:denied) }]
}

// Like ext4, the fake disk gives a removed file's inode number to the next new one.
test "a new file isn't taken for a shifted one because it has that one's inode number" {
  with FileInfo = WithCreationTimes {} {
    subtree = surveyed(() => {})
    io.remove("tree/note")
    add_file("tree/note", 13, 13)
    expect work(subtree) == [Problem { path: "note", reason: :changed }]
  }
}

type Form = file | folder | link

fn make_item(form: Form) -> unix.Metadata {
  match form {
    :file => io.save("tree/item", "")
    :folder => io.make_folders("tree/item")
    :link => file_details.make_symlink("note", "tree/item")
  }

  file_details.metadata("tree/item", follow: false) else panic("it's there")
}

// An overlay copies a file up as its owner changes. The copy has the same inode number and
// modification time, but was created later.
type History = written | replaced | copied_up

test "of two files with one inode number, just the surveyed one is shifted" (
  form: Form,
  history: History,
  is_shifted: Bool,
  is_mappable: Bool,
) {
  if form is :link and history is :written { return }  // A link can't be.

  with FileInfo = WithCreationTimes {} {
    (old_id, new_id) = if is_mappable { (5, 15) } else { (500, 500) }
    io.make_folders("tree")
    first = make_item(form)
    subtree = surveyed(() => file_details.chown("tree/item", old_id, old_id))
    if history is not :written {
      io.remove("tree/item")
      expect make_item(form).inode == first.inode
    }

    id = if is_shifted { new_id } else { old_id }
    modified = if history is :copied_up {
      first.modified
    } else {
      system.FileTime.of(Clock.now() + 1h)
    }

    tree = io.Folder.open_to_edit("tree")
    file_details.set_metadata(tree, "item", modified: modified, user: id, group: id)

    if history is :replaced {
      expect work(subtree) == [Problem { path: "item", reason: :changed }]
      expect owner_at("tree/item") == "{id}:{id}"
    } else {
      expect work(subtree) == [] and owner_at("tree/item") == "{new_id}:{new_id}"
    }
  }
}

test "a bit that's gone after a successful chmod is tried again once for each other name" {
  (names, losses) = (each(1..=3), each(0..=3))
  subtree = surveyed(() => file_details.chmod("tree/note", 0o4755))
  for number in 1..names { file_details.make_hard_link("tree/note", "name-{number}") }
  for _ in 0..min(losses, names) { FileControl.chmod_in.answer_next(:done) }

  if losses >= names {
    expect work(subtree) == [Problem { path: "note", reason: :lost_bit }]
  }

  expect work(subtree) == [] and mode_at("tree/note") == 0o4755
}
