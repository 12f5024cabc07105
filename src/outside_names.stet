// Refuses a shift or an undo that would change a file outside the tree, through a hard link.
import error
import io
import ./hard_links { HardLinks }
import ./journal { Journal }
import ./mapping { Shift }
import ./report { shown_path }

// If there are any paths, this names each on standard error, and fails.
fn refuse_any(take paths: List<Text>, advice: LogLine) {
  if paths.is_empty() { return }

  paths.sort()
  for path in paths {
    io.print_error("{shown_path(path)}: also has a name outside the tree")
  }

  fail error.other("files outside the tree would change. {advice}")
}

// For the survey, which finds each file with the owner that's to be mapped.
pub fn check_for_shift(links: HardLinks, shift: Shift) {
  mapped = links.shared_names().filter(name => shift.new_owner(name.owner) is not none)
  refuse_any(mapped.map(name => copy name.path), "Replace those above with copies")
}

// Owners have changed since the survey, so this goes by the records of the subtrees in `numbers`.
pub fn check_for_undo(links: HardLinks, shift: Shift, log: Journal, numbers: [Int]) {
  inodes = Map.of(links.shared_names(), name => (copy name.path, name.inode))
  if inodes.is_empty() { return }

  var paths = List<Text>()
  for number in numbers {
    for record in log.read_subtree(number).records {
      if inodes.get(record.path) == record.inode and shift.new_owner(record.owner) is not none {
        paths.push(record.path)
      }
    }
  }

  refuse_any(paths, "Remove their names there, or replace those above with copies")
}
