import system { FakeDisk }

with Fs, Disk, FileInfo, FileControl = FakeDisk.new()

test "a file is reached by a short path, wherever the strides end" {
  var folder = io.Folder.open_or_create("tree"), path = ""
  names: List<Text> =
    ["x".repeat(each(1, 149, 150, 151, 250))] + List.filled(each(0, 22, 50), "é".repeat(87))
  for name in names {
    folder.make_folders(name)
    folder = folder.subfolder(name)
    path.add("{name}/")
  }

  folder.save("file", "found")
  reach(io.Folder.open_to_read("tree"), "{path}file", (near, rest) => {
    expect rest.size < 4094 and near.read_text(rest) == "found"
  })
}

// The folders all have one name, so a wrong stride may well arrive at some other level's file.
test "each level of a deep tree is told from the others" {
  name = "x".repeat(174)
  var folder = io.Folder.open_or_create("tree")
  for level in 1..=50 {
    folder.make_folders(name)
    folder = folder.subfolder(name)
    folder.save("file", "{level}")
  }

  for level in 1..=50 {
    path = "{"{name}/".repeat(level)}file"
    expect reach(io.Folder.open_to_read("tree"), path, (near, rest) => near.read_text(rest))
      == "{level}"
  }
}
