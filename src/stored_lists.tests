// Access control lists as Linux stores them, under the names that `WithCapabilitiesAndLists` gives
// them.
import io
import system
import unix

pub table Slot | attribute: Str             | stand_in: Str {
  access       | "system.posix_acl_access"  | "user.access"
  inherited    | "system.posix_acl_default" | "user.default"
}

fn put_entry(edit list: List<u8>, tag: u16, permissions: u16, id: u32 = 0xffff_ffff) {
  list.put_le16(tag)
  list.put_le16(permissions)
  list.put_le32(id)
}

// A list for mode 755 that names these users and groups, each with its permissions.
pub fn list_naming(users: [(u32, u16)], groups: [(u32, u16)]) -> List<u8> {
  var list: List<u8> = [2, 0, 0, 0]
  put_entry(edit list, 1, 7)
  for (id, permissions) in users.sorted() { put_entry(edit list, 2, permissions, id) }
  put_entry(edit list, 4, 5)
  for (id, permissions) in groups.sorted() { put_entry(edit list, 8, permissions, id) }
  put_entry(edit list, 16, 5)
  put_entry(edit list, 32, 5)
  list
}

fn open_item(path: Path) -> system.OpenFile {
  if io.stat(path)?.kind == :folder { return io.Folder.open_to_edit(path).into_handle() }
  io.open_to_write(path).into_handle()
}

// No bytes stand for no list.
pub fn set_list(path: Path, slot: Slot, list: [u8]) {
  expect FileControl.set_attribute(open_item(path), slot.stand_in, list) == :done
}

pub fn list_at(path: Path, slot: Slot) -> List<u8> {
  match FileInfo.get_attribute(open_item(path), slot.stand_in) {
    :ok(list) => copy list
    :failed(:missing) => []
    :failed(cause) => fail io.error(path, cause)
  }
}
