// Changes the small tree, as a container that runs in it might.
import file_details
import io
import system

pub type Item = nothing | file | folder | link | pipe

// A place in the tree, and the surveyed names below it.
pub table Spot | path: Str   | below: [Str] {
  file         | "home/note" | []
  folder       | "etc"       | ["etc/hosts", "etc/shadow"]
  link         | "usr/link"  | []
  free         | "home/new"  | []
}

// Puts a new item of user 70's in the spot. Returns the paths that have changed.
pub fn replace_with(spot: Spot, item: Item) -> List<Text> {
  path = system.any_path("tree/{spot.path}")
  if spot is :folder { io.remove_tree(path) } else { io.remove(path) }
  var paths: List<Text> = [spot.path]
  for below in spot.below { paths.push(below) }
  match item {
    :nothing => return if spot is :free { [] } else { paths }
    :file => io.save(path, "")
    :link => file_details.make_symlink("nowhere", path)
    :pipe => file_details.make_pipe(path, 0o600)
    :folder => {
      io.make_folders(path)
      io.save("{path}/inside", "")
      paths.push("{spot.path}/inside")
    }
  }

  file_details.chown(path, 70, 70)
  paths
}
