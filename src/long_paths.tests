import system { FakeDisk }

with Fs, Disk, FileInfo, FileControl = FakeDisk.new()

test "a file is reached by a short path, wherever the strides end" {
  var folder = io.Folder.open_or_create("tree"), path = ""
  names: List<Text> =
    ["x".repeat(each(1, 149, 150, 151, 250))] + List.filled(each(0, 22, 50), "é".repeat(87))
  for name in names {
    folder.make_folders(name)
    folder = folder.subfolder(name)
    path.add("{name}/")
  }

  folder.save("file", "found")
  reach(io.Folder.open_to_read("tree"), "{path}file", (near, rest) => {
    expect rest.size < 4094 and near.read_text(rest) == "found"
  })
}
