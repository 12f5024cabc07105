// Gives one file its shifted owner, or in an undo its surveyed one, with the privileges and the
// access control lists that go with that owner. Both kinds of worker change files only this way.
import file_details
import io
import system
import unix
import ./access_lists { AccessLists }
import ./changes
import ./mapping { Direction, Owner, Shift }
import ./privileges
import ./problems { Reason }
import ./survey { Record }

// `shifted_owner` is what the surveyed owner maps to. A shift gives it, and an undo takes it away.
type Job {
  folder: read io.Folder,
  path: Str,
  record: read Record,
  shifted_owner: Owner,
  shift: read Shift,
  direction: Direction,
}

fn Job.owner_after(self) -> Owner {
  if @direction is :shift { @shifted_owner } else { @record.owner }
}

// Returns none for a file that has no privileges, whose mode a change of owner leaves as it is.
fn Job.mode_after(self) -> Int? { @record.privileges.map(saved => Int(saved.mode)) }

fn set_lists(handle: system.OpenFile, lists: AccessLists) {
  lists.write(handle) catch cause { fail Reason.failed(cause) }
}

fn check_can_keep_bits(mode: Int, owner: Owner) {
  can_keep = privileges.can_keep_bits(mode, owner.group) catch e { fail Reason.failed(e.reason) }
  if not can_keep { fail Reason.would_lose_bit }
}

// Fails unless the file has its set-ID bits. A worker at any of its other names may just have
// dropped them, so they're put back once for each of those.
inline fn Job.check_bits_kept(self, at_first: unix.Metadata, put_back: fn() fails io.Error) {
  mode = @record.privileges?.mode else at_first.mode
  if not privileges.has_set_id_bits(mode) { return }

  var other_names = if @record.kind is :folder { 0 } else { at_first.links - 1 }
  loop {
    found = file_details.metadata_in(@folder, @path) else fail Reason.gone(:missing)
    if privileges.has_bits_of(found, mode) { return }
    if not changes.is_as_surveyed(found, @record, @shifted_owner) { fail Reason.changed }
    if other_names <= 0 { fail Reason.lost_bit }

    other_names -= 1
    put_back()
  }
}

// It has one handle for the check and the change, so that the file can't be swapped between them.
fn Job.reown_regular_file(self) {
  (owner, mode) = (@owner_after(), @mode_after())
  file = @folder.open(@path)
  found = changes.check_open_file(file, @folder, @path, @record, @shifted_owner, @shift)
  if mode is some(bits) { check_can_keep_bits(bits, owner) }

  file_details.set_metadata(file, mode: mode, user: owner.user, group: owner.group)
  if @record.privileges is some(saved) { saved.restore_capability(file, @shift.users, @direction) }
  if @record.lists_after(@shift, @direction) is some(lists) { set_lists(file.handle, lists) }
  @check_bits_kept(found, () => file_details.set_metadata(file, mode: mode))
}

// For a folder, a link, a pipe, a socket or a device.
fn Job.reown_by_path(self) {
  (owner, mode) = (@owner_after(), @mode_after())
  lists_after = @record.lists_after(@shift, @direction)
  found = changes.check_as_surveyed(@folder, @path, @record, @shifted_owner, @shift)

  // Nothing records a folder's bits, so one that was dropped couldn't be put back.
  if mode is not none or lists_after is some(lists) and not lists.access.is_empty() {
    check_can_keep_bits(mode else found.mode, owner)
  }

  file_details.set_metadata(@folder, @path, mode: mode, user: owner.user, group: owner.group)
  if lists_after is some(lists) and not lists.is_empty() {
    survey.with_handle(@folder, @path, @record.kind, handle => set_lists(handle, lists))
  }

  @check_bits_kept(found, () => file_details.set_metadata(@folder, @path, mode: mode))
}

// Whether `found` has the surveyed inode, and belongs to nobody but its old owner or its new one.
spec fn is_ours_to_change(found: unix.Metadata, record: Record, owner: Owner) -> Bool {
  found.inode == record.inode
    and [record.owner.user, owner.user].has(found.user)
    and [record.owner.group, owner.group].has(found.group)
}

// Whether `handle` was got by opening the file or folder at `path`, or is that of `folder` itself.
spec fn is_handle_of(handle: system.OpenFile, folder: io.Folder, path: Str) -> Bool {
  (path.is_empty() and handle == folder.handle)
    or (any io.Folder.open(above, below) returned file {
      above.name == folder.name and below == path and file.handle == handle
    })
    or any io.Folder.subfolder(above, below) returned opened {
      above.name == folder.name and below == path and opened.handle == handle
    }
}

// Whether the file at `path` has been seen with this mode's set-ID bits since it was last changed.
spec fn ends_with_bits(path: Str, mode: Int) -> Bool {
  (mode & 0o6000) == 0
    or last file_details.metadata_in(_, path) returned some(found)
      and (found.mode & (mode & 0o6000)) == (mode & 0o6000)
      and (after FileControl.chown_in returned _ { file_details.metadata_in(_, path) returned _ })
      and (after FileControl.chmod_in returned _ { file_details.metadata_in(_, path) returned _ })
      and after FileControl.set_attribute returned _ {
        file_details.metadata_in(_, path) returned _
      }
}

// Fails without touching a file that has changed since the survey, or whose bits couldn't be kept.
// It sets the owner even if that's already right, since it may not have reached the disk.
pub fn reown(
  folder: io.Folder,
  path: Str,
  record: Record,
  shifted_owner: Owner,
  shift: Shift,
  direction: Direction,
) {
  claim never uses files except [files.read, file_details.set_metadata, FileControl.set_attribute]
  claim never uses FileControl.set_attribute except [
    privileges.Privileges.restore_capability,
    AccessLists.write,
  ]

  // Only the file at this path is changed, and only once it's been seen to be as surveyed.
  claim before file_details.set_metadata<io.File>(file, below) {
    file.name == folder.name_of(path)
      and below == ""
      and any file_details.metadata_of<io.File>(seen) returned found {
        seen.name == file.name and is_ours_to_change(found, record, shifted_owner)
      }
  }

  claim before privileges.Privileges.restore_capability(_, file, _, _) {
    file.name == folder.name_of(path)
  }

  claim before AccessLists.write(_, handle) {
    is_handle_of(handle, folder, path) and file_details.set_metadata returned _
  }

  claim before file_details.set_metadata<io.Folder>(above, below) {
    above.name == folder.name
      and below == path
      and last file_details.metadata_in(_, path) returned some(found)
      and is_ours_to_change(found, record, shifted_owner)
  }

  // A regular file gets back its privileges, after the change that drops them.
  claim if succeeds and record.kind is :regular and record.privileges is some(saved) {
    after FileControl.chown_in returned _ {
      FileControl.chmod_in returned :done
        and (saved.capability is none
          or FileControl.set_attribute(_, "security.capability") returned :done)
    }
  }

  // Whatever the system answered, the file really has its surveyed set-ID bits.
  claim if succeeds and record.privileges is some(saved) { ends_with_bits(path, saved.mode) }

  // A folder's aren't surveyed, so it has those that it was found with.
  claim if succeeds and record.kind is :folder and record.privileges is none {
    last changes.check_as_surveyed returned at_first and ends_with_bits(path, at_first.mode)
  }

  job = Job { folder, path, record, shifted_owner, shift, direction }
  if record.kind is :regular { job.reown_regular_file() } else { job.reown_by_path() }
}
