import system { FakeDisk }

with Fs, Disk, FileInfo, FileControl = FakeDisk.new()

fn add_files(paths: [Str]) {
  io.make_folders("tree")
  for path in paths { Fs.files["tree/{path}"] = [] }
}

fn subtrees(min_size: Int) -> List<Subtree> {
  var found = List<Subtree>()
  _ = split(io.Folder.open_to_read("tree"), min_size, subtree => found.push(subtree))
  found
}

fn Subtree.paths(self) -> List<Text> { @records.map(record => copy record.path) }

test "an empty tree is one subtree" {
  add_files([])
  expect subtrees(1).map(subtree => subtree.paths()) == [[""]]
}

test "a large folder is a subtree, and a small one joins its parent" {
  add_files(["etc/hosts", "usr/bin/cp", "usr/bin/ls", "usr/note"])
  [bin, top] = subtrees(3) else panic("expected two subtrees")
  expect bin.root == "usr/bin" and bin.paths() == ["usr/bin", "usr/bin/cp", "usr/bin/ls"]
  expect top.root == "" and top.paths() == ["", "etc", "etc/hosts", "usr", "usr/note"]
  expect bin.nested == [] and top.nested == ["usr/bin"]
}

test "a link is recorded with its own owner, and isn't followed" {
  add_files([])
  Fs.files["outside/secret"] = []
  file_details.make_symlink("../outside", "tree/link")
  file_details.chown("tree/link", 7, 8)
  top = copy subtrees(1)[0]
  expect top.paths() == ["", "link"]
  expect top.records[1].kind == :other and top.records[1].owner == Owner { user: 7, group: 8 }
}

test "a folder that can't be read fails the survey" {
  add_files(["locked/file"])
  Fs.denied = ["tree/locked"]
  expect subtrees(1) fails io.Error { reason: :denied, .. }
}

test "a link that turns into a program during the survey fails it" {
  add_files(["a/file"])
  file_details.make_symlink("a", "tree/link")

  // By the time that the first subtree is cut off, the top folder has been listed.
  expect split(io.Folder.open_to_read("tree"), 1, _ => {
    io.remove("tree/link")
    io.save("tree/link", "")
  }) fails io.Error { reason: :changed, .. }
}

// The walk closes the upper folders of a deep tree, and has to find them again by name.
test "a folder that's moved away during the survey fails it" {
  add_files(["{"a/".repeat(100)}file", "a/a/later"])
  var has_moved = false
  expect split(io.Folder.open_to_read("tree"), 1, _ => {
    if not has_moved { io.rename("tree/a", "elsewhere") }
    has_moved = true
  }) fails io.Error { reason: :changed, .. }
}

type Name = a | b | c

test "every name is in exactly one subtree" (folders: List<List<Name>>, size: u8) {
  add_files([])
  for names in folders.first_items(12) {
    steps = names.first_items(5).map(name => "{name}/").join("")
    Fs.files["tree/{steps}file"] = []
  }

  min_size = Int(size) % 6 + 1
  found = subtrees(min_size)
  all_paths: List<Text> = [""] + io.walk("tree", _ => true).map(entry => copy entry.name)
  expect found.flat_map(subtree => subtree.paths()).sorted() == all_paths.sorted()

  below_top = found[..found.size - 1]
  expect below_top.all(subtree => subtree.records.size >= min_size)
  expect found.flat_map(subtree => copy subtree.nested).sorted()
    == below_top.map(subtree => copy subtree.root).sorted()
}
