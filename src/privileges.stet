// Changing a file's owner makes the system drop its set-user-ID and set-group-ID bits and its
// capabilities, without which programs such as su and ping don't work. So the survey records them,
// and the worker puts them back.
import io
import sha256 { Sha256 }
import system
import unix
import ./mapping { Direction, Id, Translation }

const set_id_bits = 0o6000
const set_group_bit = 0o2000
const cap_fsetid = 1 << 4
const capability_attribute = "security.capability"

// A capability that's only for one user namespace ends with the ID of that namespace's root.
const namespaced_capability_size = 24
const root_id_offset = 20
const revision_offset = 3
const plain_revision = 2

// Anything larger is taken for data, such as a disk image, which could take hours to read.
const max_program_bytes = 1 << 30

type Mode = Int where 0 <= it <= 0o7777
type Digest = [u8; 32]

pub data Privileges {
  mode: Mode,
  capability: List<u8>?,
  modified: system.FileTime,
  digest: Digest? = none,  // of a program's contents, since its owner can set its time
}

fn digest_of(file: io.File) -> Digest? {
  if file.size() > max_program_bytes { return none }
  var hash = Sha256.new()
  file.read_with(chunk => hash.add(chunk))
  hash.digest()
}

pub fn read_capability(file: io.File) -> List<u8>? {
  match FileInfo.get_attribute(file.handle, capability_attribute) {
    :ok(capability) => copy capability
    :failed(:missing | :unsupported) => none
    :failed(cause) => fail file.error(cause)
  }
}

// Returns none if the file has nothing to lose.
pub fn Privileges.of_file(
  metadata: unix.Metadata,
  take capability: List<u8>? = none,
) -> Privileges? {
  if metadata.kind is :folder { return none }  // A folder keeps its bits.
  if not has_set_id_bits(metadata.mode) and capability is none { return none }
  mode = Mode.of(metadata.mode) else panic("the system reports a valid mode")
  Privileges { mode, capability, modified: metadata.modified }
}

pub fn Privileges.of_regular_file(file: io.File, metadata: unix.Metadata) -> Privileges? {
  found = try Privileges.of_file(metadata, read_capability(file))
  Privileges { ..found, digest: digest_of(file) }
}

pub fn has_set_id_bits(mode: Int) -> Bool { (mode & set_id_bits) != 0 }

pub fn has_bits_of(found: unix.Metadata, mode: Int) -> Bool {
  bits = mode & set_id_bits
  (found.mode & bits) == bits
}

// std has no call that gives a process's capabilities.
fn has_cap_fsetid() -> Bool {
  path: Path = "/proc/self/status"
  (_, some(rest)) = io.read(path).cut_bytes("\nCapEff:") else fail io.error(path, :invalid)
  effective = rest.cut('\n').0.trim().parse_digits(16) else fail io.error(path, :invalid)
  (effective & cap_fsetid) != 0
}

// When a process sets the mode or the access list of a file in another group than its own, Linux
// silently drops the set-group-ID bit, unless the process has CAP_FSETID.
pub fn can_keep_bits(mode: Int, group: Id) -> Bool {
  (mode & set_group_bit) == 0
    or Process.group() == group
    or has_cap_fsetid()
    or Process.groups() is :ok(groups) and groups.has(group)
}

// Whether `written` grants just what `saved` did, to the same root under its new ID if it has one.
pub spec fn is_shifted_capability(written: [u8], saved: [u8], users: Translation) -> Bool {
  if saved.size == 24
      and saved.le32(20) is some(root)
      and Id.of(root) is some(id)
      and users.new_id(id) is some(moved) {
    written.size == 24 and written[..20] == saved[..20] and written.le32(20) == u32(moved)
  } else {
    written == saved
  }
}

// Otherwise the capability would work in the old mapping's containers, and not in this one.
fn with_shifted_root(capability: [u8], users: Translation) -> List<u8>? {
  if capability.size != namespaced_capability_size { return none }
  root = try users.new_id(try Id.of(try capability.le32(root_id_offset)))
  concat([capability[..root_id_offset], u32(root).le_bytes()])
}

// The system reports a capability for the namespace whose root is 0 as one that works anywhere.
fn as_reported(capability: [u8]) -> List<u8> {
  if capability.le32(root_id_offset) != 0 { return copy capability }
  var reported = copy capability[..root_id_offset]
  reported[revision_offset] = plain_revision
  reported
}

// A stopped worker can leave a file with fewer privileges than the survey saw, but never with
// others, which a shift would take away. Nor may a program that has been rewritten or opened up
// inherit the old one's.
pub fn is_metadata_as_surveyed(found: unix.Metadata, surveyed: Privileges?) -> Bool {
  saved = surveyed else return Privileges.of_file(found) is none
  found.modified == saved.modified and (found.mode | (saved.mode & set_id_bits)) == saved.mode
}

// The rest of that check, which needs the open file.
pub fn is_program_as_surveyed(file: io.File, surveyed: Privileges?, users: Translation) -> Bool {
  if surveyed?.digest is some(digest) and digest_of(file) != digest { return false }

  found = read_capability(file) else return true
  saved = surveyed?.capability else return false
  restored = with_shifted_root(saved, users) else copy saved
  found == saved or found == restored or found == as_reported(restored)
}

pub fn Privileges.restore_capability(
  self,
  file: io.File,
  users: Translation,
  direction: Direction,
) {
  claim before FileControl.set_attribute(handle, name, _) {
    handle == file.handle and name == "security.capability"
  }

  saved = @capability else return
  capability = match direction {
    :shift => with_shifted_root(saved, users) else copy saved
    :undo => copy saved
  }

  if FileControl.set_attribute(file.handle, capability_attribute, capability) is :failed(cause) {
    fail file.error(cause)
  }
}
