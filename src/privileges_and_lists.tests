// A shift's worker, on a disk that has capabilities and access control lists.
import file_details
import io
import system
import unix
import ./helpers { mode_at, owner_at, process_status, shift_between }
import ./imitated_attributes {
  capability_at, capability_for, set_capability, shift_with_attributes,
}
import ./model { SmallId }
import ./problems { Problem }
import ./reowning
import ./shift_worker { rewrite, surveyed }
import ./stored_lists { Slot, list_at, list_naming, set_list }
import ./survey { Subtree }

with reowning

// The mappings overlap, so a second shift would show.
fn work(subtree: Subtree) -> List<Problem> {
  shift_with_attributes(shift_between("0:100", "10:100"), subtree)
}

type Privilege = set_user | set_group | capability

fn grant(path: Path, privilege: Privilege) {
  match privilege {
    :set_user => file_details.chmod(path, 0o4755)
    :set_group => file_details.chmod(path, 0o2755)
    :capability => set_capability(path, capability_for(none))
  }
}

fn is_privileged(path: Path) -> Bool { mode_at(path) != 0o755 or capability_at(path) != [] }

type SetIdBits = Int where 0 <= it <= 3
type Capability = absent | anywhere | in_namespace(root: SmallId) | other_rights

data Grant { bits: SetIdBits, capability: Capability }

fn Grant.mode(self) -> Int { 0o755 + @bits * 0o2000 }

fn Grant.bytes(self) -> List<u8> {
  match @capability {
    :absent => []
    :anywhere => capability_for(none)
    :in_namespace(root) => capability_for(root)
    :other_rights => capability_for(none).replace([32], [128])
  }
}

fn Grant.apply_to(self, path: Path) {
  file_details.chmod(path, @mode())
  set_capability(path, @bytes())
}

type Listed = no_list | group(SmallId) | user(SmallId) | unmappable

fn Listed.bytes(self, offset: u32) -> List<u8> {
  match self {
    :no_list => []
    :group(id) => list_naming([], [(id + offset, 5)])
    :user(id) => list_naming([(id + offset, 5)], [])
    :unmappable => list_naming([(500, 5)], [])
  }
}

type Holder = program | pipe | plain_folder | listed_folder

// Surveys the small tree with a set-group-ID item in it, whose group will be 15.
fn surveyed_with_bit(holder: Holder) -> Subtree {
  surveyed(() => {
    match holder {
      :program => io.save("tree/item", "")
      :pipe => file_details.make_pipe("tree/item", 0o600)
      :plain_folder | :listed_folder => io.make_folders("tree/item")
    }

    file_details.chown("tree/item", 5, 5)
    file_details.chmod("tree/item", 0o2755)
    if holder is :listed_folder { set_list("tree/item", :access, list_naming([(4, 5)], [])) }
  })
}

test "privileges go back to the contents that had them, and to no others" (
  contents: List<u8>,
  other: List<u8>,
  privilege: Privilege,
) {
  set_time_limit(120s)
  subtree = surveyed(() => {
    rewrite("tree/note", contents)
    file_details.chmod("tree/note", 0o755)
    grant("tree/note", privilege)
  })

  // A worker may have been stopped just after the change of owner. Either drops the privileges.
  id = each(3, 13)
  file_details.set_metadata(io.open_to_write("tree/note"), mode: 0o755, user: id, group: id)
  set_capability("tree/note", [])
  later = [contents, other, contents.reversed(), contents + other][each(0..4)]
  rewrite("tree/note", later)

  is_same = later == contents
  expect work(subtree) == if is_same { [] } else { [Problem { path: "note", reason: :changed }] }
  expect is_privileged("tree/note") == is_same
}

test "privileges that were given since the survey aren't silently taken away" {
  subtree = surveyed(() => file_details.chmod("tree/note", 0o755))
  grant("tree/note", each(Privilege.all))
  expect work(subtree) == [Problem { path: "note", reason: :changed }]
  expect is_privileged("tree/note")
}

test "a file that has any privilege that the survey didn't see is left alone" (
  at_survey: Grant,
  later: Grant,
) {
  subtree = surveyed(() => at_survey.apply_to("tree/note"))
  later.apply_to("tree/note")

  has_new_bits = (later.bits & ~at_survey.bits) != 0
  has_new_capability = later.capability != :absent and later.capability != at_survey.capability
  if has_new_bits or has_new_capability {
    expect work(subtree) == [Problem { path: "note", reason: :changed }]
    expect (mode_at("tree/note"), capability_at("tree/note")) == (later.mode(), later.bytes())
  } else {
    // A stopped worker can leave a file with fewer.
    expect work(subtree) == [] and work(subtree) == []
    expect mode_at("tree/note") == at_survey.mode()
  }
}

test "a file is named and left whole just if this process couldn't keep its set-group-ID bit" {
  holder = each(Holder.all)
  subtree = surveyed_with_bit(holder)
  has_cap_fsetid = each(false, true)
  Fs.write_file("/proc/self/status", process_status(has_cap_fsetid))
  (group, other_group) = (each(0, 5, 15), each(5, 15))
  Process.own_group = group
  Process.own_groups = [other_group]

  problems = work(subtree)

  if has_cap_fsetid or group == 15 or other_group == 15 or holder is :plain_folder {
    expect problems == [] and owner_at("tree/item") == "15:15"
  } else {
    expect problems == [Problem { path: "item", reason: :would_lose_bit }]
    expect owner_at("tree/item") == "5:5"
  }

  expect mode_at("tree/item") == 0o2755
}

test "the group that a folder's list names is shifted once, and keeps its access" {
  (path, slot) = (system.any_path(each("tree", "tree/etc")), each(Slot.all))
  subtree = surveyed(() => set_list(path, slot, list_naming([], [(4, 5)])))
  for _ in 0..2 {
    expect work(subtree) == [] and list_at(path, slot) == list_naming([], [(14, 5)])
  }
}

test "a file whose list has been edited since the survey is left alone" (
  at_survey: Listed,
  later: Listed,
  is_mappable: Bool,
) {
  (name, slot) = each(("note", Slot.access), ("etc", :access), ("etc", :inherited))
  path = system.any_path("tree/{name}")
  id = if is_mappable { 5 } else { 500 }
  subtree = surveyed(() => {
    file_details.chown(path, id, id)
    set_list(path, slot, at_survey.bytes(0))
  })

  set_list(path, slot, later.bytes(0))
  is_edited = later != at_survey
  offset: u32 = if is_mappable and not is_edited { 10 } else { 0 }
  expect work(subtree) == if is_edited { [Problem { path: name, reason: :changed }] } else { [] }
  expect owner_at(path) == "{id + offset}:{id + offset}"
    and list_at(path, slot) == later.bytes(offset)
}

test "a survey from before lists were shifted leaves them as they are" {
  list = list_naming([(4, 5)], [])
  var subtree = surveyed(() => set_list("tree/note", :access, list))
  for edit record in subtree.records { record.lists = none }
  expect work(subtree) == [] and owner_at("tree/note") == "13:13"
  expect list_at("tree/note", :access) == list
}
