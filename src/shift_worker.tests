import exec { FakeExec, FakeStreams, Script, Scripts }
import net
import system { FakeDisk }
import unix { FakeProcess }
import ./capabilities { WithCapabilities, capability_at, capability_for, set_capability }
import ./creation_times { WithCreationTimes }
import ./helpers { mode_at, owner_at, process_status, shift_between, translation }
import ./model { SmallId }
import ./stored_lists { Slot, list_at, list_naming, set_list }

with Fs, Disk, FileInfo, FileControl = FakeDisk.new(),
  Exec, Scripts = FakeExec.new(),
  Net = FakeStreams.new(),
  Process = FakeProcess.new()

fn add_file(path: Path, user: u16, group: u16) {
  io.save(path, "")
  file_details.chown(path, user, group)
}

// Surveys a small tree as one subtree, after `extend` has added to it.
fn surveyed(extend: fn() fails io.Error) -> Subtree {
  Fs.write_file("/proc/self/status", process_status())
  io.make_folders("tree/etc")
  add_file("tree/etc/hosts", 1, 2)
  add_file("tree/note", 3, 3)
  extend()
  io.sync_tree(".")

  var found = List<Subtree>()
  _ = survey.split(io.Folder.open_to_read("tree"), 1000, subtree => found.push(subtree))
  found.remove(0)
}

// The mappings overlap, so a second shift would show.
fn work(subtree: Subtree) -> List<Problem> {
  shift_subtree(io.Folder.open_to_edit("tree"), shift_between("0:100", "10:100"), subtree, Set())
}

test "files and folders are shifted once, however often the worker runs" {
  subtree = surveyed(() => {})
  for _ in 0..each(1, 3) { expect work(subtree) == [] }
  expect owner_at("tree") == "10:10" and owner_at("tree/etc") == "10:10"
  expect owner_at("tree/etc/hosts") == "11:12" and owner_at("tree/note") == "13:13"
}

test "a file with two names is shifted once" {
  expect work(surveyed(() => file_details.make_hard_link("tree/note", "tree/etc/note"))) == []
  expect owner_at("tree/note") == "13:13"
}

test "a link is shifted, and what it leads to isn't" {
  add_file("outside", 5, 5)
  expect work(surveyed(() => file_details.make_symlink("../outside", "tree/link"))) == []
  expect owner_at("tree/link") == "10:10" and owner_at("outside") == "5:5"
}

test "a file keeps its user and its group if either doesn't map" {
  (user, group) = each((u16(100), u16(1)), (1, 100), (100, 100))
  expect work(surveyed(() => add_file("tree/stray", user, group))) == []
  expect owner_at("tree/stray") == "{user}:{group}"
}

test "the new owners survive a power loss" {
  Fs.syncs_like_mac = each(false, true)
  Exec.register("sync", Script {})  // It does nothing here, so each file has to be synced.
  expect work(surveyed(() => {})) == []
  Disk.restart(each(0..6))
  expect owner_at("tree/etc/hosts") == "11:12" and owner_at("tree") == "10:10"
}

test "a failed sync is a problem" {
  subtree = surveyed(() => {})
  FileControl.sync_filesystem.answer_next(:failed(:full))
  expect work(subtree) == [Problem { path: "", reason: :failed(:full) }]
}

test "a file that's gone doesn't keep the others from being synced one by one" {
  Fs.syncs_like_mac = true
  Exec.register("sync", Script {})
  subtree = surveyed(() => {})
  io.remove("tree/etc/hosts")
  expect work(subtree) == [Problem { path: "etc/hosts", reason: :gone(:missing) }]
  Disk.restart(each(0..6))
  expect owner_at("tree/note") == "13:13"
}

test "a failure of the sync program is a problem" {
  Fs.syncs_like_mac = true
  Exec.register("sync", each(Script { code: 1 }, Script { runnable: false }))
  expect work(surveyed(() => {})) == [Problem { path: "", reason: :not_synced }]
  expect Exec.calls == [["sync", "-f", "--", "tree"]]
}

type Change = replaced | new_user | new_group

test "a file that was replaced or given away since the survey is left alone" {
  subtree = surveyed(() => {})
  match each(Change.all) {
    :replaced => add_file("tree/etc/hosts", 1, 2)
    :new_user => file_details.chown("tree/etc/hosts", 50, 2)
    :new_group => file_details.chown("tree/etc/hosts", 1, 50)
  }

  before = owner_at("tree/etc/hosts")
  expect work(subtree) == [Problem { path: "etc/hosts", reason: :changed }]
  expect owner_at("tree/etc/hosts") == before and owner_at("tree/note") == "13:13"
}

test "a folder that was given away since the survey is left alone, but not what's in it" {
  subtree = surveyed(() => {})
  (user, group) = each((50, 0), (0, 50))
  file_details.chown("tree/etc", user, group)
  expect work(subtree) == [Problem { path: "etc", reason: :changed }]
  expect owner_at("tree/etc") == "{user}:{group}" and owner_at("tree/etc/hosts") == "11:12"
}

test "a link that has taken the inode number of a folder is left alone" {
  var subtree = surveyed(() => file_details.make_symlink("note", "tree/link"))
  edit link = subtree.records.first_where(record => record.path == "link") else panic("it's there")
  link.kind = :folder
  expect work(subtree).has(Problem { path: "link", reason: :changed })
  expect owner_at("tree/link") == "0:0"
}

test "a file that was added or removed since the survey is a problem" {
  subtree = surveyed(() => {})
  io.rename("tree/note", "tree/etc/moved")
  expect work(subtree) == [
    Problem { path: "note", reason: :gone(:missing) },
    Problem { path: "etc/moved", reason: :added },
  ]
  expect owner_at("tree/etc/moved") == "3:3"
}

test "a folder that can't be searched for added files is a problem" {
  subtree = surveyed(() => {})
  Fs.list.answer_next(:failed(:denied))
  expect work(subtree) == [Problem { path: "", reason: :failed(:denied) }]
}

test "an unmappable file that has changed since the survey is a problem too" {
  subtree = surveyed(() => add_file("tree/stray", 100, 1))
  match each(Change.all) {
    :replaced => add_file("tree/stray", 100, 1)
    :new_user => file_details.chown("tree/stray", 1, 1)
    :new_group => file_details.chown("tree/stray", 100, 2)
  }

  before = owner_at("tree/stray")
  expect work(subtree) == [Problem { path: "stray", reason: :changed }]
  expect owner_at("tree/stray") == before and owner_at("tree/note") == "13:13"
}

test "a folder that has taken an unmappable file's place doesn't hide what's in it" {
  subtree = surveyed(() => add_file("tree/stray", 100, 1))
  io.remove("tree/stray")
  expect work(subtree) == [Problem { path: "stray", reason: :gone(:missing) }]

  io.make_folders("tree/stray")
  add_file("tree/stray/unshifted", 1, 1)
  expect work(subtree) == [Problem { path: "stray", reason: :changed }]
}

test "a link that has taken a folder's place isn't followed" {
  subtree = surveyed(() => {})
  io.rename("tree/etc", "elsewhere")
  file_details.make_symlink("../elsewhere", "tree/etc")
  expect work(subtree).has(Problem { path: "etc", reason: :changed })
  expect owner_at("elsewhere") == "0:0" and owner_at("elsewhere/hosts") == "1:2"
}

test "set-ID bits are kept, even if a worker was stopped before it put them back" {
  subtree = surveyed(() => {
    file_details.chmod("tree/note", 0o6755)
    file_details.chmod("tree/etc", 0o2775)
  })

  if each(false, true) {
    file_details.chown("tree/note", 13, 13)
    expect mode_at("tree/note") == 0o755
  }

  expect work(subtree) == []
  expect mode_at("tree/note") == 0o6755 and mode_at("tree/etc") == 0o2775
}

test "either set-ID bit is kept by itself, on a program or a pipe" {
  mode = each(0o4755, 0o2755)
  subtree = surveyed(() => {
    file_details.make_pipe("tree/pipe", 0o600)
    file_details.chmod("tree/pipe", mode)
    file_details.chmod("tree/note", mode)
  })

  expect work(subtree) == []
  expect mode_at("tree/note") == mode and mode_at("tree/pipe") == mode
}

test "a set-group-ID folder is shifted even if a file has been added to it" {
  subtree = surveyed(() => file_details.chmod("tree/etc", 0o2775))
  add_file("tree/etc/new", 1, 1)
  expect work(subtree) == [Problem { path: "etc/new", reason: :added }]
  expect owner_at("tree/etc") == "10:10" and owner_at("tree/etc/new") == "1:1"
}

test "a set-ID program that has changed since the survey isn't given its bits again" {
  subtree = surveyed(() => file_details.chmod("tree/note", 0o4755))
  is_rewritten = each(true, false)
  mode = if is_rewritten { 0o755 } else { 0o777 }
  file_details.chmod("tree/note", mode)
  if is_rewritten { io.append_lines("tree/note", "exec sh\n") }

  expect work(subtree) == [Problem { path: "note", reason: :changed }]
  expect mode_at("tree/note") == mode
}

// Writes over a file in place and puts its time back, as `cp -p` does where all files have one
// time.
fn rewrite(path: Path, contents: [u8]) {
  file = io.open_to_write(path)
  modified = file_details.metadata_of(file).modified
  file.resize(0)
  file.add(contents)
  file_details.set_metadata(file, modified: modified)
}

test "a rewritten program isn't given the old one's bits, even if it has the old one's time" {
  subtree = surveyed(() => file_details.chmod("tree/note", 0o4755))
  file_details.chmod("tree/note", 0o755)
  rewrite("tree/note", "exec sh\n")

  expect work(subtree) == [Problem { path: "note", reason: :changed }]
  expect mode_at("tree/note") == 0o755
}

type Privilege = set_user | set_group | capability

fn grant(path: Path, privilege: Privilege) {
  match privilege {
    :set_user => file_details.chmod(path, 0o4755)
    :set_group => file_details.chmod(path, 0o2755)
    :capability => set_capability(path, capability_for(none))
  }
}

fn is_privileged(path: Path) -> Bool { mode_at(path) != 0o755 or capability_at(path) != [] }

test "privileges go back to the contents that had them, and to no others" (
  contents: List<u8>,
  other: List<u8>,
  privilege: Privilege,
) {
  set_time_limit(120s)
  with FileInfo = WithCapabilities {}, FileControl = WithCapabilities {} {
    subtree = surveyed(() => {
      rewrite("tree/note", contents)
      file_details.chmod("tree/note", 0o755)
      grant("tree/note", privilege)
    })

    // A worker may have been stopped just after the change of owner. Either drops the privileges.
    id = each(3, 13)
    file_details.set_metadata(io.open_to_write("tree/note"), mode: 0o755, user: id, group: id)
    later = [contents, other, contents.reversed(), contents + other][each(0..4)]
    rewrite("tree/note", later)

    is_same = later == contents
    expect work(subtree) == if is_same { [] } else { [Problem { path: "note", reason: :changed }] }
    expect is_privileged("tree/note") == is_same
  }
}

// Surveys the small tree with this capability on etc/hosts. A worker then finds it gone.
fn surveyed_with_capability(root: u32?) -> Subtree {
  with FileInfo = WithCapabilities {} {
    surveyed(() => set_capability("tree/etc/hosts", capability_for(root)))
  }
}

// The fake disk can't store a capability, so its answers are scripted.
test "a capability is put back, and the root of its namespace is shifted if that maps" {
  cases: List<(u32?, u32?)> = [(none, none), (5, 15), (500, 500)]
  (before, after) = cases[each(0..3)]
  subtree = surveyed_with_capability(before)

  // The root is a user, so the groups' mapping has no say, whether or not it has that ID.
  groups = translation(each("0:4", "0:1000"), "7000:1000")
  shift = Shift { users: translation("0:100", "10:100"), groups }
  FileControl.set_attribute.answer_next(:done)
  expect shift_subtree(io.Folder.open_to_edit("tree"), shift, subtree, Set()) == []
  [_, call] = FileControl.set_attribute.calls else panic("expected the test's call, and one more")
  expect call.args.name == "security.capability" and call.args.data == capability_for(after)
}

test "a capability that can't be put back is a problem" {
  subtree = surveyed_with_capability(none)
  FileControl.set_attribute.answer_next(:failed(:denied))
  expect work(subtree) == [Problem { path: "etc/hosts", reason: :failed(:denied) }]
}

test "privileges that were given since the survey aren't silently taken away" {
  with FileInfo = WithCapabilities {}, FileControl = WithCapabilities {} {
    subtree = surveyed(() => file_details.chmod("tree/note", 0o755))
    grant("tree/note", each(Privilege.all))
    expect work(subtree) == [Problem { path: "note", reason: :changed }]
    expect is_privileged("tree/note")
  }
}

type SetIdBits = Int where 0 <= it <= 3
type Capability = absent | anywhere | in_namespace(root: SmallId) | other_rights

data Grant { bits: SetIdBits, capability: Capability }

fn Grant.mode(self) -> Int { 0o755 + @bits * 0o2000 }

fn Grant.bytes(self) -> List<u8> {
  match @capability {
    :absent => []
    :anywhere => capability_for(none)
    :in_namespace(root) => capability_for(root)
    :other_rights => capability_for(none).replace([32], [128])
  }
}

fn Grant.apply_to(self, path: Path) {
  file_details.chmod(path, @mode())
  set_capability(path, @bytes())
}

test "a file that has any privilege that the survey didn't see is left alone" (
  at_survey: Grant,
  later: Grant,
) {
  with FileInfo = WithCapabilities {}, FileControl = WithCapabilities {} {
    subtree = surveyed(() => at_survey.apply_to("tree/note"))
    later.apply_to("tree/note")

    has_new_bits = (later.bits & ~at_survey.bits) != 0
    has_new_capability = later.capability != :absent and later.capability != at_survey.capability
    if has_new_bits or has_new_capability {
      expect work(subtree) == [Problem { path: "note", reason: :changed }]
      expect (mode_at("tree/note"), capability_at("tree/note")) == (later.mode(), later.bytes())
    } else {
      // A stopped worker can leave a file with fewer.
      expect work(subtree) == [] and work(subtree) == []
      expect mode_at("tree/note") == at_survey.mode()
    }
  }
}

// Like ext4, the fake disk gives a removed file's inode number to the next new one.
test "a new file isn't taken for a shifted one because it has that one's inode number" {
  with FileInfo = WithCreationTimes {} {
    subtree = surveyed(() => {})
    io.remove("tree/note")
    add_file("tree/note", 13, 13)
    expect work(subtree) == [Problem { path: "note", reason: :changed }]
  }
}

type Form = file | folder | link

fn make_item(form: Form) -> unix.Metadata {
  match form {
    :file => io.save("tree/item", "")
    :folder => io.make_folders("tree/item")
    :link => file_details.make_symlink("note", "tree/item")
  }

  file_details.metadata("tree/item", follow: false) else panic("it's there")
}

// An overlay copies a file up as its owner changes. The copy has the same inode number and
// modification time, but was created later.
type History = written | replaced | copied_up

test "of two files with one inode number, just the surveyed one is shifted" (
  form: Form,
  history: History,
  is_shifted: Bool,
  is_mappable: Bool,
) {
  if form is :link and history is :written { return }  // A link can't be.

  with FileInfo = WithCreationTimes {} {
    (old_id, new_id) = if is_mappable { (5, 15) } else { (500, 500) }
    io.make_folders("tree")
    first = make_item(form)
    subtree = surveyed(() => file_details.chown("tree/item", old_id, old_id))
    if history is not :written {
      io.remove("tree/item")
      expect make_item(form).inode == first.inode
    }

    id = if is_shifted { new_id } else { old_id }
    modified = if history is :copied_up {
      first.modified
    } else {
      system.FileTime.of(Clock.now() + 1h)
    }

    tree = io.Folder.open_to_edit("tree")
    file_details.set_metadata(tree, "item", modified: modified, user: id, group: id)

    if history is :replaced {
      expect work(subtree) == [Problem { path: "item", reason: :changed }]
      expect owner_at("tree/item") == "{id}:{id}"
    } else {
      expect work(subtree) == [] and owner_at("tree/item") == "{new_id}:{new_id}"
    }
  }
}

test "the group that a folder's list names is shifted once, and keeps its access" {
  with FileInfo = WithCapabilities {}, FileControl = WithCapabilities {} {
    (path, slot) = (system.any_path(each("tree", "tree/etc")), each(Slot.all))
    subtree = surveyed(() => set_list(path, slot, list_naming([], [(4, 5)])))
    for _ in 0..2 {
      expect work(subtree) == [] and list_at(path, slot) == list_naming([], [(14, 5)])
    }
  }
}

type Listed = no_list | group(SmallId) | user(SmallId) | unmappable

fn Listed.bytes(self, offset: u32) -> List<u8> {
  match self {
    :no_list => []
    :group(id) => list_naming([], [(id + offset, 5)])
    :user(id) => list_naming([(id + offset, 5)], [])
    :unmappable => list_naming([(500, 5)], [])
  }
}

test "a file whose list has been edited since the survey is left alone" (
  at_survey: Listed,
  later: Listed,
  is_mappable: Bool,
) {
  with FileInfo = WithCapabilities {}, FileControl = WithCapabilities {} {
    (name, slot) = each(("note", Slot.access), ("etc", :access), ("etc", :inherited))
    path = system.any_path("tree/{name}")
    id = if is_mappable { 5 } else { 500 }
    subtree = surveyed(() => {
      file_details.chown(path, id, id)
      set_list(path, slot, at_survey.bytes(0))
    })

    set_list(path, slot, later.bytes(0))
    is_edited = later != at_survey
    offset: u32 = if is_mappable and not is_edited { 10 } else { 0 }
    expect work(subtree) == if is_edited { [Problem { path: name, reason: :changed }] } else { [] }
    expect owner_at(path) == "{id + offset}:{id + offset}"
      and list_at(path, slot) == later.bytes(offset)
  }
}

test "a survey from before lists were shifted leaves them as they are" {
  with FileInfo = WithCapabilities {}, FileControl = WithCapabilities {} {
    list = list_naming([(4, 5)], [])
    var subtree = surveyed(() => set_list("tree/note", :access, list))
    for edit record in subtree.records { record.lists = none }
    expect work(subtree) == [] and owner_at("tree/note") == "13:13"
    expect list_at("tree/note", :access) == list
  }
}

type Holder = program | pipe | plain_folder | listed_folder

// Surveys the small tree with a set-group-ID item in it, whose group will be 15.
fn surveyed_with_bit(holder: Holder) -> Subtree {
  with FileInfo = WithCapabilities {} {
    surveyed(() => {
      match holder {
        :program => io.save("tree/item", "")
        :pipe => file_details.make_pipe("tree/item", 0o600)
        :plain_folder | :listed_folder => io.make_folders("tree/item")
      }

      file_details.chown("tree/item", 5, 5)
      file_details.chmod("tree/item", 0o2755)
      if holder is :listed_folder { set_list("tree/item", :access, list_naming([(4, 5)], [])) }
    })
  }
}

test "a file is named and left whole just if this process couldn't keep its set-group-ID bit" {
  holder = each(Holder.all)
  subtree = surveyed_with_bit(holder)
  has_cap_fsetid = each(false, true)
  Fs.write_file("/proc/self/status", process_status(has_cap_fsetid))
  (group, other_group) = (each(0, 5, 15), each(5, 15))
  Process.own_group = group
  Process.own_groups = [other_group]

  problems = with FileInfo = WithCapabilities {}, FileControl = WithCapabilities {} {
    work(subtree)
  }

  if has_cap_fsetid or group == 15 or other_group == 15 or holder is :plain_folder {
    expect problems == [] and owner_at("tree/item") == "15:15"
  } else {
    expect problems == [Problem { path: "item", reason: :would_lose_bit }]
    expect owner_at("tree/item") == "5:5"
  }

  expect mode_at("tree/item") == 0o2755
}

test "a bit that's gone after a successful chmod is tried again once for each other name" {
  (names, losses) = (each(1..=3), each(0..=3))
  subtree = surveyed(() => file_details.chmod("tree/note", 0o4755))
  for number in 1..names { file_details.make_hard_link("tree/note", "name-{number}") }
  for _ in 0..min(losses, names) { FileControl.chmod_in.answer_next(:done) }

  if losses >= names {
    expect work(subtree) == [Problem { path: "note", reason: :lost_bit }]
  }

  expect work(subtree) == [] and mode_at("tree/note") == 0o4755
}
