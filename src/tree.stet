// Finds the tree that the operator named, and the place of its journal.
import error
import file_details
import io
import system
import unix
import ./journal { TreeId }

// `path` is absolute and has no links in it, so every way to name a tree finds the same journal.
pub type Tree { pub readonly path: Text, pub readonly folder: io.Folder }

pub fn Tree.open(named: Path) -> Tree {
  if file_details.metadata(named, follow: false)?.kind == :link {
    fail error.other("the tree is a symbolic link, so name the folder that it leads to")
  }

  path = io.real_path(named)
  if path == "/" {
    fail error.other("the root folder has no place beside it for a journal")
  }

  Tree { path, folder: io.Folder.open_to_edit(named) }
}

pub fn Tree.journal_path(self) -> Path { system.any_path("{@path}.idshift") }

pub fn Tree.id(self) -> TreeId {
  created = match FileInfo.id_of(@folder.handle) {
    :ok(identity) => identity.created
    :unsupported => none
    :failed(cause) => fail @folder.error("", cause)
  }

  TreeId { inode: file_details.metadata_of(@folder).inode, created }
}
