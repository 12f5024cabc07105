// Linux takes a path of up to about 4,096 bytes. std goes down a longer one a name at a time, and
// checks the whole path against the program's limits at each, which takes minutes in a deep tree.
// So this goes down it in the longest strides that Linux takes.
import io

const max_stride_bytes = 4000

// The file at `path` below `folder`.
data Place { folder: io.Folder, path: Text }

// Returns the slash that ends a path's first stride, or none if there's no need for a second.
fn stride_end(path: Str) -> Int? {
  if path.size <= max_stride_bytes { return none }
  end = try path.bytes[..max_stride_bytes].find_last('/')

  // A stride such as "." or "a/" isn't a folder's path. No surveyed path has one.
  if end > 1 and path[end - 1] != '/' { end } else { none }
}

// Returns none for a path that's short enough as it is.
fn shortened(tree: io.Folder, path: Str) -> Place? {
  claim if succeeds and result is some(place) {
    place.folder.name_of(place.path) == tree.name_of(path)
  }

  first = try stride_end(path)
  var folder = tree.subfolder(path[..first]), rest = path[first + 1..]
  while stride_end(rest) is some(end) {
    invariant folder.name_of(rest) == tree.name_of(path)

    folder = folder.subfolder(rest[..end])
    rest = rest[end + 1..]
  }

  Place { folder, path: rest }
}

// Passes `use` a folder, and a short path from it to the file at `path` below `tree`.
pub inline fn reach<T: Owned, E>(
  tree: io.Folder,
  path: Str,
  use: fn(io.Folder, Str) -> T fails E | io.Error,
) -> T {
  match shortened(tree, path) {
    some(place) => use(place.folder, place.path)
    none => use(tree, path)
  }
}
