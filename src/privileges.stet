// Changing a file's owner makes the system drop its set-user-ID and set-group-ID bits and its
// capabilities, without which programs such as su and ping don't work. So the survey records them,
// and the worker puts them back.
import io
import sha256 { Sha256 }
import system
import unix
import ./mapping { Id, Translation }

const set_id_bits = 0o6000
const capability_attribute = "security.capability"

// A capability that's only for one user namespace ends with the ID of that namespace's root.
const namespaced_capability_size = 24
const root_id_offset = 20

// Anything larger is taken for data, such as a disk image, which could take hours to read.
const max_program_bytes = 1 << 30

type Mode = Int where 0 <= it <= 0o7777
type Digest = [u8; 32]

pub data Privileges {
  mode: Mode,
  capability: List<u8>?,
  modified: system.FileTime,
  digest: Digest? = none,  // of a program's contents, since its owner can set its time
}

fn digest_of(file: io.File) -> Digest? {
  if file.size() > max_program_bytes { return none }
  var hash = Sha256.new()
  file.read_with(chunk => hash.add(chunk))
  hash.digest()
}

fn read_capability(file: io.File) -> List<u8>? {
  match FileInfo.get_attribute(file.handle, capability_attribute) {
    :ok(capability) => copy capability
    :failed(:missing | :unsupported) => none
    :failed(cause) => fail file.error(cause)
  }
}

// Returns none if the file has nothing to lose.
pub fn Privileges.of_file(
  metadata: unix.Metadata,
  take capability: List<u8>? = none,
) -> Privileges? {
  if metadata.kind is :folder { return none }  // A folder keeps its bits.
  if (metadata.mode & set_id_bits) == 0 and capability is none { return none }
  mode = Mode.of(metadata.mode) else panic("the system reports a valid mode")
  Privileges { mode, capability, modified: metadata.modified }
}

pub fn Privileges.of_regular_file(file: io.File, metadata: unix.Metadata) -> Privileges? {
  found = try Privileges.of_file(metadata, read_capability(file))
  Privileges { ..found, digest: digest_of(file) }
}

// A program that has been rewritten or opened up since the survey mustn't inherit its privileges.
pub fn Privileges.still_suit(self, found: unix.Metadata) -> Bool {
  found.modified == @modified and (found.mode | set_id_bits) == (@mode | set_id_bits)
}

pub fn Privileges.suit_contents_of(self, file: io.File) -> Bool {
  @digest is none or @digest == digest_of(file)
}

// Whether `written` grants just what `saved` did, to the same root under its new ID if it has one.
pub spec fn is_shifted_capability(written: [u8], saved: [u8], users: Translation) -> Bool {
  if saved.size == 24
      and saved.le32(20) is some(root)
      and Id.of(root) is some(id)
      and users.new_id(id) is some(moved) {
    written.size == 24 and written[..20] == saved[..20] and written.le32(20) == u32(moved)
  } else {
    written == saved
  }
}

// Otherwise the capability would work in the old mapping's containers, and not in this one.
fn with_shifted_root(capability: [u8], users: Translation) -> List<u8>? {
  if capability.size != namespaced_capability_size { return none }
  root = try users.new_id(try Id.of(try capability.le32(root_id_offset)))
  concat([capability[..root_id_offset], u32(root).le_bytes()])
}

pub fn Privileges.restore_capability(self, file: io.File, users: Translation) {
  saved = @capability else return
  capability = with_shifted_root(saved, users) else copy saved
  if FileControl.set_attribute(file.handle, capability_attribute, capability) is :failed(cause) {
    fail file.error(cause)
  }
}
