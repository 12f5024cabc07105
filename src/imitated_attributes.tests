// Gives the fake disk file capabilities and access control lists, which it can't store, by keeping
// them under other names.
import io
import system
import unix
import ./mapping { Shift }
import ./problems { Problem }
import ./shift_worker
import ./stored_lists { Slot }
import ./survey { Subtree }

const stand_in = "user.capability"

// Lets a program use raw sockets, either anywhere or in the user namespace with this root.
pub fn capability_for(root: u32?) -> List<u8> {
  var capability: List<u8> = [1, 0, 0, if root is none { 2 } else { 3 }, 0, 32]
  capability.grow_to(20, 0)
  if root is some(id) { capability.put_le32(id) }
  capability
}

pub fn set_capability(path: Path, capability: [u8]) {
  expect FileControl.set_attribute(io.open_to_write(path).handle, stand_in, capability) == :done
}

// Returns no bytes if the file has none.
pub fn capability_at(path: Path) -> List<u8> {
  match FileInfo.get_attribute(io.open(path).handle, stand_in) {
    :ok(capability) => copy capability
    :failed(:missing) => []
    :failed(cause) => fail io.error(path, cause)
  }
}

fn stored_name(name: Str) -> Str {
  for slot in Slot.all {
    if name == slot.attribute { return slot.stand_in }
  }

  if name == "security.capability" { stand_in } else { name }
}

// Linux drops a capability just before it changes the owner, unless it refuses the change outright.
pub data WithCapabilitiesAndLists { drops_capabilities: Bool = true }

pub WithCapabilitiesAndLists is FileInfo {
  fn get_attribute(self, f: system.OpenFile, name: Str) -> FileInfo.get_attribute {
    answer = FileInfo.get_attribute(f, stored_name(name))
    if answer is :ok([]) { :failed(:missing) } else { answer }
  }

  forward stat,
    stat_of,
    id_of,
    open_parent,
    read_folder,
    read_names,
    read_link_in,
    disk_space,
    read_attributes,
    check_access,
    has_writer_in,
    real_path_of,
    take_cause,
    forget_causes,
    are_new_files_private
}

pub WithCapabilitiesAndLists is FileControl {
  fn set_attribute(self, f: system.OpenFile, name: Str, data: [u8]) -> FileControl.set_attribute {
    FileControl.set_attribute(f, stored_name(name), data)
  }

  fn chown_in(
    self,
    at: system.OpenFile,
    name: [u8],
    user: Int?,
    group: Int?,
  ) -> FileControl.chown_in {
    must_drop =
      @drops_capabilities and name.is_empty() and FileInfo.get_attribute(at, stand_in) is :ok(_)
    if must_drop and FileControl.set_attribute(at, stand_in, []) is :failed(cause) {
      return :failed(cause)
    }

    FileControl.chown_in(at, name, user, group)
  }

  forward reopen,
    check_write_access_in,
    open_append,
    append,
    set_crash_log,
    set_crash_file,
    make_pipe_in,
    remove_in,
    remove_folder_in,
    rename_new_in,
    swap_in,
    link_in,
    symlink_in,
    any_link_in,
    chmod_in,
    set_times_in,
    flock,
    sync_filesystem,
    send_to_drive,
    clone_file
}

// Surveys the folder "tree" as one subtree, with its imitated attributes.
pub fn survey_whole_tree() -> Subtree {
  var found = List<Subtree>()
  with FileInfo = WithCapabilitiesAndLists {} {
    _ = survey.split(io.Folder.open_to_read("tree"), 1000, subtree => found.push(subtree))
  }

  found.remove(0)
}

pub fn shift_with_attributes(shift: Shift, subtree: Subtree) -> List<Problem> {
  with FileInfo = WithCapabilitiesAndLists {}, FileControl = WithCapabilitiesAndLists {} {
    shift_worker.shift_subtree(io.Folder.open_to_edit("tree"), shift, subtree, Set())
  }
}
