// Finds the files that also have names outside the tree, by counting the names inside it.
import unix
import ./mapping { Owner }

// A file that the system says has `name_count` names, and those of them that are in the tree.
data LinkedFile { owner: Owner, name_count: Int, paths: List<Text> = [] }

// The files that have several names, by device and inode. One tree can span devices, as on Btrfs.
pub type HardLinks { files: Map<(Int, Int), LinkedFile> = Map() }

pub fn HardLinks.new() -> HardLinks { HardLinks {} }

pub fn HardLinks.add(edit self, path: Str, owner: Owner, metadata: unix.Metadata) {
  if metadata.kind is :folder or metadata.links <= 1 { return }

  identity = (metadata.device, metadata.inode)
  @files.get_or_insert(identity, LinkedFile { owner, name_count: metadata.links }).paths.push(path)
}

// A path in the tree whose file also has a name outside it.
pub data SharedName { path: Str, inode: Int, owner: Owner }

pub fn HardLinks.shared_names(self) -> List<SharedName> {
  var names = List<SharedName>()
  for (_, inode), file in @files {
    if file.paths.size >= file.name_count { continue }
    for path in file.paths { names.push(SharedName { path, inode, owner: file.owner }) }
  }

  names
}
