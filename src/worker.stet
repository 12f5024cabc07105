// The work of one worker process, which gives each file of a subtree its new owner.
//
// That owner follows from the survey alone. So a worker can be stopped anywhere and run again, and
// two workers that meet two names of one file both give it the same owner.
import file_details
import io
import system
import unix
import ./access_lists { AccessLists }
import ./changes
import ./long_paths
import ./mapping { Direction, Owner, Shift }
import ./privileges
import ./problems { Problem, Reason }
import ./survey { Record, Subtree }
import ./syncing

fn set_lists(handle: system.OpenFile, lists: AccessLists) {
  lists.write(handle) catch cause { fail Reason.failed(cause) }
}

fn check_can_keep_bits(mode: Int, owner: Owner) {
  can_keep = privileges.can_keep_bits(mode, owner.group) catch e { fail Reason.failed(e.reason) }
  if not can_keep { fail Reason.would_lose_bit }
}

// Fails unless the file has its set-ID bits. A worker at any of its other names may just have
// dropped them, so they're put back once for each of those.
inline fn check_bits_kept(
  folder: io.Folder,
  path: Str,
  record: Record,
  new_owner: Owner,
  at_first: unix.Metadata,
  put_back: fn() fails io.Error,
) {
  mode = record.privileges?.mode else at_first.mode
  if not privileges.has_set_id_bits(mode) { return }

  var other_names = if record.kind is :folder { 0 } else { at_first.links - 1 }
  loop {
    found = file_details.metadata_in(folder, path) else fail Reason.gone(:missing)
    if privileges.has_bits_of(found, mode) { return }
    if not changes.is_as_surveyed(found, record, new_owner) { fail Reason.changed }
    if other_names <= 0 { fail Reason.lost_bit }

    other_names -= 1
    put_back()
  }
}

// Whether `found` has the surveyed inode, and belongs to nobody but its old owner or its new one.
spec fn is_ours_to_change(found: unix.Metadata, record: Record, owner: Owner) -> Bool {
  found.inode == record.inode
    and [record.owner.user, owner.user].has(found.user)
    and [record.owner.group, owner.group].has(found.group)
}

// Whether `handle` was got by opening the file or folder at `path`, or is that of `folder` itself.
spec fn is_handle_of(handle: system.OpenFile, folder: io.Folder, path: Str) -> Bool {
  (path.is_empty() and handle == folder.handle)
    or (any io.Folder.open(above, below) returned file {
      above.name == folder.name and below == path and file.handle == handle
    })
    or any io.Folder.subfolder(above, below) returned opened {
      above.name == folder.name and below == path and opened.handle == handle
    }
}

// Whether the file at `path` has been seen with this mode's set-ID bits since it was last changed.
spec fn ends_with_bits(path: Str, mode: Int) -> Bool {
  (mode & 0o6000) == 0
    or last file_details.metadata_in(_, path) returned some(found)
      and (found.mode & (mode & 0o6000)) == (mode & 0o6000)
      and (after FileControl.chown_in returned _ { file_details.metadata_in(_, path) returned _ })
      and (after FileControl.chmod_in returned _ { file_details.metadata_in(_, path) returned _ })
      and after FileControl.set_attribute returned _ {
        file_details.metadata_in(_, path) returned _
      }
}

// Gives the file its new owner, or in an undo its surveyed one. It does so even if the owner is
// already right, since that may not have reached the disk.
pub fn set_owner(
  folder: io.Folder,
  path: Str,
  record: Record,
  new_owner: Owner,
  shift: Shift,
  direction: Direction,
) {
  claim never uses files except [files.read, file_details.set_metadata, FileControl.set_attribute]
  claim never uses FileControl.set_attribute except [
    privileges.Privileges.restore_capability,
    AccessLists.write,
  ]

  // Only the file at this path is changed, and only once it's been seen to be as surveyed.
  claim before file_details.set_metadata<io.File>(file, below) {
    file.name == folder.name_of(path)
      and below == ""
      and any file_details.metadata_of<io.File>(seen) returned found {
        seen.name == file.name and is_ours_to_change(found, record, new_owner)
      }
  }

  claim before privileges.Privileges.restore_capability(_, file, _, _) {
    file.name == folder.name_of(path)
  }

  claim before AccessLists.write(_, handle) {
    is_handle_of(handle, folder, path) and file_details.set_metadata returned _
  }

  claim before file_details.set_metadata<io.Folder>(above, below) {
    above.name == folder.name
      and below == path
      and last file_details.metadata_in(_, path) returned some(found)
      and is_ours_to_change(found, record, new_owner)
  }

  // A regular file gets back its privileges, after the change that drops them.
  claim if succeeds and record.kind is :regular and record.privileges is some(saved) {
    after FileControl.chown_in returned _ {
      FileControl.chmod_in returned :done
        and (saved.capability is none
          or FileControl.set_attribute(_, "security.capability") returned :done)
    }
  }

  // Whatever the system answered, the file really has its surveyed set-ID bits.
  claim if succeeds and record.privileges is some(saved) { ends_with_bits(path, saved.mode) }

  // A folder's aren't surveyed, so it has those that it was found with.
  claim if succeeds and record.kind is :folder and record.privileges is none {
    last changes.check_as_surveyed returned at_first and ends_with_bits(path, at_first.mode)
  }

  mode = record.privileges.map(saved => Int(saved.mode))
  owner = if direction is :shift { new_owner } else { record.owner }
  new_lists = record.lists_after(shift, direction)
  if record.kind is :regular {
    // One handle for the check and the change, so that the file can't be swapped between them.
    file = folder.open(path)
    found = file_details.metadata_of(file)
    is_unchanged = changes.is_as_surveyed(found, record, new_owner)
      and not changes.is_successor(folder, path, record, found)
      and privileges.is_program_as_surveyed(file, record.privileges, shift.users)
      and changes.has_surveyed_lists(file.handle, record, shift)
    if not is_unchanged { fail Reason.changed }

    if mode is some(bits) { check_can_keep_bits(bits, owner) }
    file_details.set_metadata(file, mode: mode, user: owner.user, group: owner.group)
    if record.privileges is some(saved) { saved.restore_capability(file, shift.users, direction) }
    if new_lists is some(lists) { set_lists(file.handle, lists) }
    check_bits_kept(folder, path, record, new_owner, found, () => {
      file_details.set_metadata(file, mode: mode)
    })
  } else {
    found = changes.check_as_surveyed(folder, path, record, new_owner, shift)

    // Nothing records a folder's bits, so one that was dropped couldn't be put back.
    if mode is not none or new_lists is some(lists) and not lists.access.is_empty() {
      check_can_keep_bits(mode else found.mode, owner)
    }

    file_details.set_metadata(folder, path, mode: mode, user: owner.user, group: owner.group)
    if new_lists is some(lists) and not lists.is_empty() {
      survey.with_handle(folder, path, record.kind, handle => set_lists(handle, lists))
    }

    check_bits_kept(folder, path, record, new_owner, found, () => {
      file_details.set_metadata(folder, path, mode: mode)
    })
  }
}

// A file that doesn't map is still looked at, since the report will say that it has this owner.
fn shift_file(tree: io.Folder, shift: Shift, record: Record) {
  // The system is only ever asked for the owner that this file's surveyed one maps to.
  claim before FileControl.chown_in(_, _, user, group) { shift.maps_to(record.owner, user, group) }

  // If that maps, success means that the system has made the change, and it has been checked.
  claim if succeeds and shift.new_owner(record.owner) is not none {
    FileControl.chown_in returned :done and set_owner(record: record) returned _
  }

  // It gets no privilege that it didn't have, and a namespace's root moves as a user does.
  claim before FileControl.chmod_in(_, _, mode) { record.privileges?.mode == mode }
  claim before FileControl.set_attribute(_, name, written) {
    if name == "security.capability" {
      record.privileges?.capability is some(saved)
        and privileges.is_shifted_capability(written, saved, shift.users)
    }
  }

  // It gets no lists but its surveyed ones, shifted, and success means that it has got those.
  claim before AccessLists.write(lists, _) {
    record.lists is some(surveyed) and surveyed.shifted(shift) == lists
  }

  claim if succeeds and record.kind is not :other and shift.new_owner(record.owner) is not none {
    if record.lists is some(surveyed) and surveyed.shifted(shift) is some(lists) {
      (lists.access == [] and lists.defaults == []) or AccessLists.write returned _
    }
  }

  // And a regular file gets back those that it had, after the change that drops them.
  claim if succeeds and record.kind is :regular and record.privileges is some(saved) {
    after FileControl.chown_in returned _ {
      FileControl.chmod_in returned :done
        and (saved.capability is none
          or FileControl.set_attribute(_, "security.capability") returned :done)
    }
  }

  // If it doesn't, nothing about the file changes.
  claim if shift.new_owner(record.owner) is none { set_owner never called }
  claim never uses files except [files.read, set_owner]

  // No other file is changed.
  claim before set_owner(folder, path, _, _, _, _) {
    folder.name_of(path) == tree.name_of(record.path)
  }

  long_paths.reach(tree, record.path, (folder, path) => match shift.new_owner(record.owner) {
    some(owner) => set_owner(folder, path, record, owner, shift, :shift)
    none => _ = changes.check_as_surveyed(folder, path, record, record.owner, shift)
  })
}

// If its only problems are changes, every other file whose owner maps has its new owner, durably.
pub fn shift_subtree(
  tree: io.Folder,
  shift: Shift,
  subtree: Subtree,
  left_alone: Set<Text>,
) -> List<Problem> {
  // A file only ever gets the owner that its surveyed one maps to, and keeps one that doesn't map.
  claim before set_owner(_, _, record, owner, _, direction) {
    direction is :shift and subtree.records.has(record) and shift.new_owner(record.owner) == owner
  }

  // Nothing is changed except by `shift_file`, for a surveyed file of this tree.
  claim before shift_file(folder, used, record) {
    folder.name == tree.name
      and used == shift
      and subtree.records.has(record)
      and not left_alone.has(record.path)
  }

  claim never uses file_details.set_metadata except [set_owner]
  claim never uses files except [files.read, shift_file, syncing.make_durable]

  // No file is skipped without a word.
  claim every record in subtree.records {
    shift_file(record: record) returned _ or any problem in result { problem.path == record.path }
  }

  // A failed sync never passes for a change.
  claim if every problem in result { problem.reason.is_change() } {
    after shift_file returned _ { syncing.make_durable returned _ }
  }

  var problems =
    changes.visit_files(tree, subtree, left_alone, record => shift_file(tree, shift, record))
  syncing.sync_subtree(tree, subtree, edit problems)
  problems
}
