import unix
import ./helpers { mode_at, owner_at, process_status, shift_between }
import ./imitated_attributes {
  WithCapabilitiesAndLists, capability_at, capability_for, set_capability, shift_with_attributes,
  survey_whole_tree,
}
import ./reowning
import ./stored_lists { list_at, list_naming, set_list }

with reowning

// User 100 doesn't map, and is what user 0 becomes.
fn the_shift() -> Shift { shift_between("0:100", "100:100") }

fn add_program(path: Path, id: u16) {
  io.save(path, "")
  file_details.chown(path, id, id)
  file_details.chmod(path, 0o6755)
  set_capability(path, capability_for(5))
  set_list(path, :access, list_naming([(4, 5)], []))
}

// Makes a tree, and surveys it as one subtree.
fn surveyed() -> Subtree {
  Fs.write_file("/proc/self/status", process_status())
  io.make_folders("tree")
  add_program("tree/su", 0)
  add_program("tree/stray", 100)
  survey_whole_tree()
}

fn shift(subtree: Subtree, used: Shift = the_shift()) {
  expect shift_with_attributes(used, subtree) == []
}

fn restore(
  subtree: Subtree,
  was_shift_finished: Bool = false,
  used: Shift = the_shift(),
  drops_capabilities: Bool = true,
) -> List<Problem> {
  (log, tree) = (Journal.open_or_create("journal"), io.Folder.open_to_edit("tree"))
  with FileInfo = WithCapabilitiesAndLists {},
      FileControl = WithCapabilitiesAndLists { drops_capabilities } {
    restore_subtree(log, Undo { was_shift_finished }, tree, used, subtree, Set())
  }
}

fn expect_program(path: Path, id: u16) {
  expect owner_at(path) == "{id}:{id}" and mode_at(path) == 0o6755
  expect capability_at(path) == capability_for(5)
  expect list_at(path, :access) == list_naming([(4, 5)], [])
}

test "every file is durably as it was surveyed, whether or not it was shifted" {
  subtree = surveyed()
  if each(false, true) { shift(subtree) }
  for _ in 0..each(1, 2) { expect restore(subtree) == [] }
  Disk.restart(each(0..6))
  expect owner_at("tree") == "0:0"
  expect_program("tree/su", 0)
  expect_program("tree/stray", 100)
}

test "a file that was given away since the survey is left alone" {
  subtree = surveyed()
  shift(subtree)
  file_details.chown("tree/su", 7, 7)
  set_capability("tree/su", [])  // As that would on Linux.
  expect restore(subtree) == [Problem { path: "su", reason: :changed }]
  expect owner_at("tree/su") == "7:7" and owner_at("tree") == "0:0"
}

test "an unmappable file whose privileges have changed doesn't pass for restored" {
  subtree = surveyed()
  match each(0..3) {
    0 => file_details.chmod("tree/stray", 0o4755)
    1 => set_capability("tree/stray", [])
    else => set_capability("tree/stray", capability_for(none))
  }

  expect restore(subtree) == [Problem { path: "stray", reason: :changed }]
}

test "a file that can't be given away is a problem just if it isn't as it was surveyed" {
  subtree = surveyed()
  difference = each(0..5)
  match difference {
    0 => {}
    1 => file_details.chown("tree/su", 100, 100)
    2 => file_details.chmod("tree/su", 0o755)
    3 => set_capability("tree/su", [])
    else => set_list("tree/su", :access, list_naming([(104, 5)], []))
  }

  for _ in 0..2 { FileControl.chown_in.answer_next(:failed(:denied)) }
  denied = Problem { path: "su", reason: :failed(:denied) }
  expect restore(subtree, drops_capabilities: false) == if difference == 0 { [] } else { [denied] }
}

test "a privilege that's taken from a shifted file is put back only if the shift was unfinished" {
  subtree = surveyed()
  used = shift_between("0:100", each("100:100", "0:100"))
  shift(subtree, used)
  if each(true, false) {
    file_details.chmod("tree/su", 0o2755)
  } else {
    set_capability("tree/su", [])
  }

  before = (owner_at("tree/su"), mode_at("tree/su"), capability_at("tree/su"))
  for _ in 0..2 {
    expect restore(subtree, was_shift_finished: true, used)
      == [Problem { path: "su", reason: :changed }]
    expect (owner_at("tree/su"), mode_at("tree/su"), capability_at("tree/su")) == before
  }

  expect restore(subtree, was_shift_finished: false, used) == []
  expect_program("tree/su", 0)
}

test "a privilege that an undo's own worker has dropped is put back" {
  subtree = surveyed()
  used = shift_between("0:100", each("100:100", "0:100"))
  shift(subtree, used)

  // Either the change of owner fails once the capability has gone, or the mode isn't put back.
  if each(true, false) {
    FileControl.chown_in.answer_next(:done)  // This is for the top.
    FileControl.chown_in.answer_next(:failed(:full))
  } else {
    FileControl.chmod_in.answer_next(:failed(:full))
  }

  expect restore(subtree, was_shift_finished: true, used)
    == [Problem { path: "su", reason: :failed(:full) }]
  expect capability_at("tree/su") == []
  expect restore(subtree, was_shift_finished: true, used) == []
  expect_program("tree/su", 0)
}

test "a bit that couldn't be kept fails an undo just if its file has been shifted" {
  subtree = surveyed()
  is_shifted = each(false, true)
  if is_shifted { shift(subtree) }

  Process.own_group = 7
  Fs.write_file("/proc/self/status", process_status(has_cap_fsetid: false))
  expect restore(subtree)
    == if is_shifted { [Problem { path: "su", reason: :would_lose_bit }] } else { [] }
  expect mode_at("tree/su") == 0o6755
}
