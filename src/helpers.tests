import file_details
import system
import ./mapping { Mapping, Shift, Translation }

// The same shift for users and for groups.
pub fn shift_between(from: Str, to: Str) -> Shift {
  old_mapping = Mapping.read(from) else panic("a test's mapping is valid")
  new_mapping = Mapping.read(to) else panic("a test's mapping is valid")
  ids = Translation.between(old_mapping, new_mapping) else panic("a test's new ranges are apart")
  Shift { users: ids, groups: ids }
}

// Returns the owner of a file, or of a link itself, as USER:GROUP.
pub fn owner_at(path: Path) -> Text {
  found = file_details.metadata(path, follow: false) else panic("a test's file exists")
  "{found.user}:{found.group}"
}

pub fn mode_at(path: Path) -> Int {
  (file_details.metadata(path, follow: false) else panic("a test's file exists")).mode
}
