import file_details
import system
import ./mapping { Mapping, Shift, Translation }

pub fn translation(from: Str, to: Str) -> Translation {
  old_mapping = Mapping.read(from) else panic("a test's mapping is valid")
  new_mapping = Mapping.read(to) else panic("a test's mapping is valid")
  Translation.between(old_mapping, new_mapping) else panic("a test's new ranges are apart")
}

// The same shift for users and for groups.
pub fn shift_between(from: Str, to: Str) -> Shift {
  Shift { users: translation(from, to), groups: translation(from, to) }
}

// Returns the owner of a file, or of a link itself, as USER:GROUP.
pub fn owner_at(path: Path) -> Text {
  found = file_details.metadata(path, follow: false) else panic("a test's file exists")
  "{found.user}:{found.group}"
}

pub fn mode_at(path: Path) -> Int {
  (file_details.metadata(path, follow: false) else panic("a test's file exists")).mode
}

// What /proc/self/status says of root's capabilities.
pub fn process_status(has_cap_fsetid: Bool = true) -> Text {
  effective = if has_cap_fsetid { "000001ffffffffff" } else { "000001ffffffffef" }
  "Name:\texe\nCapPrm:\t000001ffffffffff\nCapEff:\t{effective}\nCapBnd:\t000001ffffffffff\n"
}
