// A worker that stops just after a change of owner leaves the file stripped of its privileges under
// all of its names. Its subtree is tried again, but that mends nothing if the name there has
// changed. So a resumed run also reopens each finished subtree that has a name of such a file,
// whose worker then either puts the privileges back or names it.
import file_details
import file_trees
import io
import system
import ./changes
import ./journal { Journal, Plan }
import ./long_paths
import ./mapping { Direction }
import ./survey { Record }

// Whether a worker may have stripped this file under some other name than the record's.
fn is_suspect(tree: io.Folder, plan: Plan, record: Record) -> Bool {
  if record.privileges is none or plan.shift.new_owner(record.owner) is none { return false }

  long_paths.reach(tree, record.path, (folder, path) => {
    found = file_details.metadata_in(folder, path) else return true
    found.inode != record.inode
      or found.links > 1 and changes.has_lost_privilege(folder, path, record)
  }) catch _ {
    true
  }
}

// Whether `name` is the record's file, without its privileges. If that can't be told, a worker can
// say why.
fn may_be_stripped(tree: io.Folder, name: Str, record: Record) -> Bool {
  long_paths.reach(tree, name, (folder, path) => {
    found = file_details.metadata_in(folder, path) else return false
    survey.kind_of(found.kind) == record.kind
      and not changes.is_successor(folder, path, record, found)
      and changes.has_lost_privilege(folder, path, record)
  }) catch _ {
    true
  }
}

// Returns the names under which these files are stripped, and any that can't be looked at. The
// survey won't do for this, since a file may have been given other names.
fn find_stripped(tree: io.Folder, suspects: [Record]) -> List<Text> {
  // One tree can span devices, so different files may have one inode number.
  var files = Map<Int, List<Record>>()
  for record in suspects {
    files.get_or_insert(record.inode, []).push_unique(Record { ..record, path: "" })
  }

  var names = List<Text>()
  file_trees.walk_in(tree, entry => {
    name = system.decode_file_name(entry.relative_path)
    needs_worker = match entry.event {
      :found(_) => file_trees.metadata_of(entry) is some(found)
        and files.get(found.inode) is some(records)
        and records.any(record => may_be_stripped(tree, name, record))
      :leaving(_) => false
      :failed(_) => true
    } catch _ {
      true
    }

    if needs_worker { names.push(name) }
    :enter
  })

  names
}

// `numbers` has each subtree's number, by its root.
fn subtree_of(name: Str, numbers: Map<Text, Int>) -> Int {
  var above = name
  loop {
    if numbers.get(above) is some(number) { return number }
    (parent, some(_)) = above.cut_last('/') else break
    above = parent
  }

  numbers.get("") else panic("the top is always a subtree")
}

// No worker may be running. If this is interrupted, the next run finds the same suspects.
pub fn reopen_stripped(log: Journal, tree: io.Folder, plan: Plan, direction: Direction) {
  claim never uses files except [files.read, Journal.reopen]

  // A shift or an undo that has finished stays so.
  claim before Journal.reopen(_, reopened, _) {
    reopened == direction
      and last Journal.unfinished(_, direction, _) returned numbers
      and not numbers.is_empty()
  }

  unfinished = log.unfinished(direction, plan.subtree_count)
  if not (0 < unfinished.size < plan.subtree_count) { return }

  suspects = unfinished.flat_map(number => {
    log.read_subtree(number).records.filter(record => is_suspect(tree, plan, record))
  })

  if suspects.is_empty() { return }

  var numbers = Map<Text, Int>()
  for number in 0..plan.subtree_count { numbers[log.read_subtree(number).root] = number }

  for number, names in find_stripped(tree, suspects).group_by(name => subtree_of(name, numbers)) {
    if not log.read_left_alone(direction, number).paths.has_all(Set.of(names)) {
      log.reopen(direction, number)
    }
  }
}
