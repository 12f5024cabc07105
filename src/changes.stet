// Compares files with the survey, for the workers and for the runs that start them. Nothing here
// changes a file.
import file_details
import io
import system
import unix
import ./access_lists { AccessLists }
import ./long_paths
import ./mapping { Owner, Shift }
import ./privileges
import ./problems { Problem, Reason }
import ./survey { Record, Subtree }

// Whether `found` is the file that was surveyed, either before its shift or after it. The user and
// the group are judged apart, since a look during another worker's change may see one of each.
pub fn is_as_surveyed(found: unix.Metadata, record: Record, shifted_owner: Owner) -> Bool {
  found.inode == record.inode
    and survey.kind_of(found.kind) == record.kind
    and (found.user == record.owner.user or found.user == shifted_owner.user)
    and (found.group == record.owner.group or found.group == shifted_owner.group)
    and privileges.is_metadata_as_surveyed(found, record.privileges)
}

// Whether `found` is a later file, though it may have the surveyed inode number. Neither time can
// say so alone: a write changes one, and an overlay changes the other when it copies a file up.
pub fn is_successor(folder: io.Folder, path: Str, record: Record, found: unix.Metadata) -> Bool {
  times = record.times else return false
  if found.modified == times.modified { return false }

  match found.kind {
    :file => survey.creation_time(folder.open(path).handle) != times.created
    :folder => survey.creation_time(folder.subfolder(path).handle) != times.created
    :link => true  // A link can't be written to.
    else => false
  } catch system.FsError(cause) {
    fail Reason.failed(cause)
  }
}

// Whether the open file's lists are the surveyed ones, either before their shift or after it.
fn has_surveyed_lists(handle: system.OpenFile, record: Record, shift: Shift) -> Bool {
  surveyed = record.lists else return true
  found = AccessLists.of(handle, record.kind is :folder) catch cause { fail Reason.failed(cause) }
  found.is_either(surveyed, record.new_lists(shift) else surveyed)
}

// Fails unless the file is the surveyed one, before its shift or after it. Returns what it saw.
pub fn check_as_surveyed(
  folder: io.Folder,
  path: Str,
  record: Record,
  shifted_owner: Owner,
  shift: Shift,
) -> unix.Metadata {
  found = file_details.metadata_in(folder, path) else fail Reason.gone(:missing)
  if not is_as_surveyed(found, record, shifted_owner) or is_successor(folder, path, record, found) {
    fail Reason.changed
  }

  survey.with_handle(folder, path, record.kind, handle => {
    if not has_surveyed_lists(handle, record, shift) { fail Reason.changed }
  })

  found
}

// The same for the regular file that was opened at `path`, whose contents and capability count too.
pub fn check_open_file(
  file: io.File,
  folder: io.Folder,
  path: Str,
  record: Record,
  shifted_owner: Owner,
  shift: Shift,
) -> unix.Metadata {
  found = file_details.metadata_of(file)
  is_unchanged = is_as_surveyed(found, record, shifted_owner)
    and not is_successor(folder, path, record, found)
    and privileges.is_program_as_surveyed(file, record.privileges, shift.users)
    and has_surveyed_lists(file.handle, record, shift)
  if not is_unchanged { fail Reason.changed }
  found
}

fn capability_of(folder: io.Folder, path: Str, record: Record) -> List<u8>? {
  if record.kind is :regular { privileges.read_capability(folder.open(path)) } else { none }
}

// For a file that has no privilege but its surveyed ones.
pub fn has_lost_privilege(folder: io.Folder, path: Str, record: Record) -> Bool {
  saved = record.privileges else return false
  file_details.metadata_in(folder, path)?.mode != saved.mode
    or (saved.capability is not none and capability_of(folder, path, record) is none)
}

// Fails unless the file has just its surveyed owner, lists and privileges.
pub fn check_untouched(folder: io.Folder, path: Str, record: Record, shift: Shift) {
  _ = check_as_surveyed(folder, path, record, record.owner, shift)
  has_same_privileges = capability_of(folder, path, record) == record.privileges?.capability
    and not has_lost_privilege(folder, path, record)
  if not has_same_privileges { fail Reason.changed }

  surveyed = record.lists else return
  survey.with_handle(folder, path, record.kind, handle => {
    found = AccessLists.of(handle, record.kind is :folder) catch cause { fail Reason.failed(cause) }
    if found != surveyed { fail Reason.changed }
  })
}

fn find_added_files(tree: io.Folder, subtree: Subtree, edit problems: List<Problem>) {
  var known = Set.of(subtree.nested)
  for record in subtree.records { known.add(record.path) }

  named = Set.of(problems.map(problem => copy problem.path))
  for record in subtree.records {
    if record.kind is not :folder { continue }
    names = long_paths.reach(tree, record.path, (folder, path) => folder.list_names(path)) catch e {
      if not named.has(record.path) {
        problems.push(Problem { path: record.path, reason: Reason.of(e.reason) })
      }

      continue
    }

    for name in names {
      path = if record.path.is_empty() { copy name } else { "{record.path}/{name}" }
      if not known.has(path) { problems.push(Problem { path, reason: :added }) }
    }
  }
}

// Passes `act` each surveyed file, and goes on past one that it fails on. Those that were
// `left_alone` count as changed instead. Any file that has been added is a problem too.
pub inline fn visit_files(
  tree: io.Folder,
  subtree: Subtree,
  left_alone: Set<Text>,
  act: fn(Record) fails Reason | io.Error,
) -> List<Problem> {
  var problems = List<Problem>()
  for record in subtree.records {
    if left_alone.has(record.path) {
      problems.push(Problem { path: record.path, reason: :changed })
      continue
    }

    act(record) catch e {
      reason = match e {
        Reason(own) => own
        io.Error(error) => Reason.of(error.reason)
      }

      problems.push(Problem { path: record.path, reason })
    }
  }

  find_added_files(tree, subtree, edit problems)
  problems
}
