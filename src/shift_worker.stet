// The work of one of a shift's workers, which gives each file of a subtree its new owner.
//
// That owner follows from the survey alone. So a worker can be stopped anywhere and run again, and
// two workers that meet two names of one file both give it the same owner.
import file_details
import io
import unix
import ./access_lists { AccessLists }
import ./changes
import ./long_paths
import ./mapping { Shift }
import ./privileges
import ./problems { Problem }
import ./reowning { reown }
import ./survey { Record, Subtree }
import ./syncing

// A file that doesn't map is still looked at, since the report will say that it has this owner.
fn shift_file(tree: io.Folder, shift: Shift, record: Record) {
  // The system is only ever asked for the owner that this file's surveyed one maps to.
  claim before FileControl.chown_in(_, _, user, group) { shift.maps_to(record.owner, user, group) }

  // If that maps, success means that the system has made the change, and it has been checked.
  claim if succeeds and shift.new_owner(record.owner) is not none {
    FileControl.chown_in returned :done and reown(record: record) returned _
  }

  // It gets no privilege that it didn't have, and a namespace's root moves as a user does.
  claim before FileControl.chmod_in(_, _, mode) { record.privileges?.mode == mode }
  claim before FileControl.set_attribute(_, name, written) {
    if name == "security.capability" {
      record.privileges?.capability is some(saved)
        and privileges.is_shifted_capability(written, saved, shift.users)
    }
  }

  // It gets no lists but its surveyed ones, shifted, and success means that it has got those.
  claim before AccessLists.write(lists, _) {
    record.lists is some(surveyed) and surveyed.shifted(shift) == lists
  }

  claim if succeeds and record.kind is not :other and shift.new_owner(record.owner) is not none {
    if record.lists is some(surveyed) and surveyed.shifted(shift) is some(lists) {
      (lists.access == [] and lists.defaults == []) or AccessLists.write returned _
    }
  }

  // And a regular file gets back those that it had, after the change that drops them.
  claim if succeeds and record.kind is :regular and record.privileges is some(saved) {
    after FileControl.chown_in returned _ {
      FileControl.chmod_in returned :done
        and (saved.capability is none
          or FileControl.set_attribute(_, "security.capability") returned :done)
    }
  }

  // If it doesn't, nothing about the file changes.
  claim if shift.new_owner(record.owner) is none { reown never called }
  claim never uses files except [files.read, reown]

  // No other file is changed.
  claim before reown(folder, path, _, _, _, _) { folder.name_of(path) == tree.name_of(record.path) }

  long_paths.reach(tree, record.path, (folder, path) => match shift.new_owner(record.owner) {
    some(owner) => reown(folder, path, record, owner, shift, :shift)
    none => _ = changes.check_as_surveyed(folder, path, record, record.owner, shift)
  })
}

// If its only problems are changes, every other file whose owner maps has its new owner, durably.
pub fn shift_subtree(
  tree: io.Folder,
  shift: Shift,
  subtree: Subtree,
  left_alone: Set<Text>,
) -> List<Problem> {
  // A file only ever gets the owner that its surveyed one maps to, and keeps one that doesn't map.
  claim before reown(_, _, record, owner, _, direction) {
    direction is :shift and subtree.records.has(record) and shift.new_owner(record.owner) == owner
  }

  // Nothing is changed except by `shift_file`, for a surveyed file of this tree.
  claim before shift_file(folder, used, record) {
    folder.name == tree.name
      and used == shift
      and subtree.records.has(record)
      and not left_alone.has(record.path)
  }

  claim never uses file_details.set_metadata except [reown]
  claim never uses files except [files.read, shift_file, syncing.make_durable]

  // No file is skipped without a word.
  claim every record in subtree.records {
    shift_file(record: record) returned _ or any problem in result { problem.path == record.path }
  }

  // A failed sync never passes for a change.
  claim if every problem in result { problem.reason.is_change() } {
    after shift_file returned _ { syncing.make_durable returned _ }
  }

  var problems =
    changes.visit_files(tree, subtree, left_alone, record => shift_file(tree, shift, record))
  syncing.sync_subtree(tree, subtree, edit problems)
  problems
}
