// The work of one of an undo's workers, which makes each file of a subtree as it was surveyed. Like
// a shift's worker, it can be stopped anywhere and run again.
import file_details
import io
import ./access_lists { AccessLists }
import ./changes
import ./journal { Journal, Undo }
import ./long_paths
import ./mapping { Owner, Shift }
import ./problems { Problem, Reason }
import ./reowning { reown }
import ./survey { Record, Subtree }
import ./syncing

// After a finished shift, a privilege is put back only if one of the undo's workers, stopped or
// still running, may have dropped it. The file's owner usually shows that. But the system drops a
// capability just before it changes the owner, and a shift may leave an owner as it is, so the
// journal records when such a file is reached.
fn check_privileges_kept(
  log: Journal,
  folder: io.Folder,
  path: Str,
  record: Record,
  shifted_owner: Owner,
) {
  saved = record.privileges else return
  has_lost = changes.has_lost_privilege(folder, path, record)

  // This comes second, so that it shows a change that another worker has made meanwhile.
  found = file_details.metadata_in(folder, path) else fail Reason.gone(:missing)
  is_shifted = found.user == shifted_owner.user and found.group == shifted_owner.group

  {
    if has_lost and is_shifted and not log.was_reached(record.inode) { fail Reason.changed }
    if saved.capability is not none or shifted_owner == record.owner {
      log.mark_reached(record.inode)
    }
  } catch io.Error(error) {
    fail Reason.failed(error.reason)  // The journal's trouble mustn't pass for a change.
  }
}

// A file that doesn't map is still looked at, since the report will say that it's as it was.
fn restore_file(log: Journal, undo: Undo, tree: io.Folder, shift: Shift, record: Record) {
  // The system is only ever asked for this file's surveyed owner, mode, capability and lists.
  claim before FileControl.chown_in(_, _, user, group) {
    user == record.owner.user and group == record.owner.group
  }

  claim before FileControl.chmod_in(_, _, mode) { record.privileges?.mode == mode }
  claim before FileControl.set_attribute(_, name, written) {
    if name == "security.capability" {
      record.privileges?.capability is some(saved) and written == saved
    }
  }

  claim before AccessLists.write(lists, _) { record.lists == lists }

  // Success means that the file was found untouched, or has been given its owner and its lists.
  claim if succeeds {
    changes.check_untouched returned _ or FileControl.chown_in returned :done and reown returned _
  }

  claim if succeeds and record.kind is not :other and record.lists is some(surveyed) {
    changes.check_untouched returned _
      or surveyed.shifted(shift) is none
      or (surveyed.access == [] and surveyed.defaults == [])
      or AccessLists.write returned _
  }

  // And a regular file gets back its privileges, after the change that drops them.
  claim if succeeds and record.kind is :regular and record.privileges is some(saved) {
    changes.check_untouched returned _
      or after FileControl.chown_in returned _ {
        FileControl.chmod_in returned :done
          and (saved.capability is none
            or FileControl.set_attribute(_, "security.capability") returned :done)
      }
  }

  // A file that doesn't map isn't changed, and nor is any other file.
  claim if shift.new_owner(record.owner) is none { reown never called }
  claim never uses files except [files.read, reown, Journal.mark_reached]
  claim before reown(folder, path, used, shifted_owner, _, _) {
    folder.name_of(path) == tree.name_of(record.path)
      and used == record
      and shift.new_owner(record.owner) == shifted_owner
  }

  long_paths.reach(tree, record.path, (folder, path) => {
    shifted_owner =
      shift.new_owner(record.owner) else return changes.check_untouched(folder, path, record, shift)

    if undo.was_shift_finished {
      check_privileges_kept(log, folder, path, record, shifted_owner)
    }

    reown(folder, path, record, shifted_owner, shift, :undo) catch e {
      // What kept a shift from finishing, such as an immutable file, mustn't keep its undo too.
      if e is not io.Error { reason: :denied, .. } | Reason(:would_lose_bit) { fail e }
      changes.check_untouched(folder, path, record, shift) catch _ { fail e }
    }
  })
}

// If its only problems are changes, every other file is as it was surveyed, durably.
pub fn restore_subtree(
  log: Journal,
  undo: Undo,
  tree: io.Folder,
  shift: Shift,
  subtree: Subtree,
  left_alone: Set<Text>,
) -> List<Problem> {
  // Nothing is changed except by `restore_file`, for a surveyed file of this tree.
  claim before restore_file(_, _, folder, used, record) {
    folder.name == tree.name
      and used == shift
      and subtree.records.has(record)
      and not left_alone.has(record.path)
  }

  claim never uses files except [files.read, restore_file, syncing.make_durable]

  // No file is skipped without a word.
  claim every record in subtree.records {
    restore_file(record: record) returned _ or any problem in result { problem.path == record.path }
  }

  // A failed sync never passes for a change.
  claim if every problem in result { problem.reason.is_change() } {
    after restore_file returned _ { syncing.make_durable returned _ }
  }

  var problems = changes.visit_files(
    tree,
    subtree,
    left_alone,
    record => restore_file(log, undo, tree, shift, record),
  )
  syncing.sync_subtree(tree, subtree, edit problems)
  problems
}
