// Finds the files that also have names outside the tree, by counting the names inside it.
import unix
import ./mapping { Owner, Shift }

// A file that the system says has `name_count` names, and those of them that are in the tree.
data LinkedFile { owner: Owner, name_count: Int, paths: List<Text> = [] }

// The files that have several names, by device and inode. One tree can span devices, as on Btrfs.
pub type HardLinks { files: Map<(Int, Int), LinkedFile> = Map() }

pub fn HardLinks.new() -> HardLinks { HardLinks {} }

pub fn HardLinks.add(edit self, path: Str, owner: Owner, metadata: unix.Metadata) {
  if metadata.kind is :folder or metadata.links <= 1 { return }

  identity = (metadata.device, metadata.inode)
  @files.get_or_insert(identity, LinkedFile { owner, name_count: metadata.links }).paths.push(path)
}

// The inode at each path whose file also has a name outside the tree.
pub fn HardLinks.shared_inodes(self) -> Map<Text, Int> {
  var inodes = Map<Text, Int>()
  for (_, inode), file in @files {
    if file.paths.size >= file.name_count { continue }
    for path in file.paths { inodes[path] = inode }
  }

  inodes
}

// Returns the paths at which this shift would also change a file outside the tree, in order.
pub fn HardLinks.shared_paths(self, shift: Shift) -> List<Text> {
  var paths = List<Text>()
  for _, file in @files {
    if file.paths.size < file.name_count and shift.new_owner(file.owner) is not none {
      paths.extend(file.paths)
    }
  }

  paths.sort()
  paths
}
