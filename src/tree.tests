import system { FakeDisk }

with Fs, Disk, FileInfo, FileControl = FakeDisk.new()

test "a mount is found below a path that the table escapes" {
  mount_point = `/a\040b\011c\012d\134e/proc`
  mount_table = "1 0 8:1 / / rw - ext4 /dev/vda rw\n2 1 0:5 / {mount_point} rw - proc proc rw\n"
  expect mount_below("/a b\tc\nd\\e", mount_table) == mount_point
  expect mount_below("/a", mount_table) is none
}

test "a mount is found anywhere in the table" {
  var mount_points: List<Text> = ["/", "/proc", "/tree", "/tree2/dev"]
  mount_points.insert(each(0..=4), "/tree/dev")
  mount_table = mount_points.map(path => "2 1 0:5 / {path} rw - tmpfs none rw\n").join("")
  expect mount_below("/tree", mount_table) == "/tree/dev"
}

fn id_if_created_at(tree: Tree, created: Int, mount: Int) -> TreeId {
  FileInfo.id_of.answer_next(:ok(unix.FileIdentity { mount, created }))
  tree.id()
}

test "a tree differs from a later one with its inode number, but not from itself remounted" {
  io.make_folders("tree")
  tree = Tree.open("tree")
  expect id_if_created_at(tree, 5, mount: 1) != id_if_created_at(tree, 6, mount: 1)
  expect id_if_created_at(tree, 5, mount: 1) == id_if_created_at(tree, 5, mount: 2)
}
