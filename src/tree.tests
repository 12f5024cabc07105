test "a mount is found below a path that the table escapes" {
  mount_point = `/a\040b\011c\012d\134e/proc`
  mount_table = "1 0 8:1 / / rw - ext4 /dev/vda rw\n2 1 0:5 / {mount_point} rw - proc proc rw\n"
  expect mount_below("/a b\tc\nd\\e", mount_table) == mount_point
  expect mount_below("/a", mount_table) is none
}
