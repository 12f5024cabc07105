// POSIX access control lists, whose entries name users and groups by their IDs. Like owners, the
// new lists are only ever worked out from the surveyed ones.
import system
import unix
import ./mapping { Id, Shift }

const access_attribute = "system.posix_acl_access"
const default_attribute = "system.posix_acl_default"

// Linux stores a list as its version, and then each entry's tag, permissions and ID.
const version: [u8] = [2, 0, 0, 0]
const entry_size = 8
const named_user = 0x02
const named_group = 0x08

pub data Entry { tag: u16, permissions: u16, id: u32 }

// A list that the file doesn't have is empty. Only a folder has a default one, for its new files.
pub data AccessLists { access: List<Entry>, defaults: List<Entry> }

fn decode(stored: [u8]) -> List<Entry>? {
  var entries = List<Entry>()
  for chunk in (try stored.strip_prefix(version)).chunks(entry_size) {
    entries.push(Entry {
      tag: try chunk.le16(0),
      permissions: try chunk.le16(2),
      id: try chunk.le32(4),
    })
  }

  entries
}

fn encode(entries: [Entry]) -> List<u8> {
  var stored = copy version
  for entry in entries {
    stored.put_le16(entry.tag)
    stored.put_le16(entry.permissions)
    stored.put_le32(entry.id)
  }

  stored
}

fn read_list(handle: system.OpenFile, attribute: Str) -> List<Entry> {
  match FileInfo.get_attribute(handle, attribute) {
    :ok(stored) => decode(stored) else fail system.FsError.invalid
    :failed(:missing | :unsupported) => []
    :failed(cause) => fail cause
  }
}

pub fn AccessLists.of(handle: system.OpenFile, is_folder: Bool) -> AccessLists {
  AccessLists {
    access: read_list(handle, access_attribute),
    defaults: if is_folder { read_list(handle, default_attribute) } else { [] },
  }
}

pub fn AccessLists.is_empty(self) -> Bool { @access.is_empty() and @defaults.is_empty() }

// Returns none for an entry whose user or group doesn't map.
fn Entry.shifted(self, shift: Shift) -> Entry? {
  // The same rights go to the same user or group, under the ID that an owner would get.
  claim if result is some(moved) {
    moved.tag == @tag and moved.permissions == @permissions and match @tag {
      0x02 => Id.of(@id) is some(user) and shift.users.new_id(user) == Int(moved.id)
      0x08 => Id.of(@id) is some(group) and shift.groups.new_id(group) == Int(moved.id)
      else => moved.id == @id
    }
  }

  claim if result is none {
    @tag is 0x02 | 0x08 and match Id.of(@id) {
      some(id) => (if @tag == 0x02 { shift.users } else { shift.groups }).new_id(id) is none
      none => true
    }
  }

  if @tag != named_user and @tag != named_group { return self }
  translation = if @tag == named_user { shift.users } else { shift.groups }
  Entry { ..self, id: u32(try translation.new_id(try Id.of(@id))) }
}

// Whether `moved` has each of these entries, shifted, and no others.
spec fn is_shifted_list(moved: [Entry], entries: [Entry], shift: Shift) -> Bool {
  moved.size == entries.size
    and (every entry in entries { entry.shifted(shift) is some(found) and moved.has(found) })
    and every found in moved {
      any entry in entries { entry.shifted(shift) == found }
    }
}

fn shifted_list(entries: [Entry], shift: Shift) -> List<Entry>? {
  claim match result {
    some(moved) => is_shifted_list(moved, entries, shift)
    none => any entry in entries { entry.shifted(shift) is none }
  }

  var moved = List<Entry>()
  for entry in entries { moved.push(try entry.shifted(shift)) }
  moved.sorted_by(entry => (entry.tag, entry.id))  // The order that setfacl keeps them in.
}

// Returns none unless every ID in both lists maps, so that no file's lists end up half shifted.
pub fn AccessLists.shifted(self, shift: Shift) -> AccessLists? {
  claim match result {
    some(moved) => is_shifted_list(moved.access, @access, shift)
      and is_shifted_list(moved.defaults, @defaults, shift)
    none => (any entry in @access { entry.shifted(shift) is none })
      or any entry in @defaults { entry.shifted(shift) is none }
  }

  AccessLists {
    access: try shifted_list(@access, shift),
    defaults: try shifted_list(@defaults, shift),
  }
}

// The two are judged apart, since a worker may have been stopped between them.
pub fn AccessLists.is_either(self, before: AccessLists, after: AccessLists) -> Bool {
  (@access == before.access or @access == after.access)
    and (@defaults == before.defaults or @defaults == after.defaults)
}

fn write_list(handle: system.OpenFile, attribute: Str, entries: [Entry]) {
  if entries.is_empty() { return }
  if FileControl.set_attribute(handle, attribute, encode(entries)) is :failed(cause) { fail cause }
}

pub fn AccessLists.write(self, handle: system.OpenFile) {
  claim before FileControl.set_attribute(written, name, stored) {
    written == handle
      and (name == "system.posix_acl_access" and stored == encode(@access)
        or name == "system.posix_acl_default" and stored == encode(@defaults))
  }

  claim if succeeds {
    (@access.is_empty() or FileControl.set_attribute(_, "system.posix_acl_access") returned :done)
      and (@defaults.is_empty()
        or FileControl.set_attribute(_, "system.posix_acl_default") returned :done)
  }

  write_list(handle, access_attribute, @access)
  write_list(handle, default_attribute, @defaults)
}
