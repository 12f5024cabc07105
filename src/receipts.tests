import system { FakeDisk }
import ./helpers { shift_between, translation }

with Fs, Disk, FileInfo, FileControl = FakeDisk.new()

const report = "3 files, 0 unmappable; 1 subtree, 0 failed\n"
const tree = TreeId { inode: 2, created: 5 }

fn top() -> io.Folder { io.Folder.open_or_create("tree") }
fn job() -> Job { :shift(tree, shift_between("0:9", "5:9")) }

test "a receipt gives its report back until it's taken off, even after a power cut" {
  expect find(top(), job()) is none
  expect put(top(), job(), report)
  Disk.restart(each(0..6))
  expect find(top(), job()) == report

  take_off(top())
  Disk.restart(each(0..6))
  expect find(top(), job()) is none
}

test "a receipt doesn't count for another tree, other mappings or an undo" {
  expect put(top(), job(), report)
  same = shift_between("0:9", "5:9")
  other = each(translation("1:9", "5:9"), translation("0:9", "5:8"))
  jobs: List<Job> = [
    :shift(TreeId { ..tree, inode: 3 }, same),
    :shift(TreeId { ..tree, created: 6 }, same),
    :shift(tree, Shift { ..same, users: other }),
    :shift(tree, Shift { ..same, groups: other }),
    :undo,
  ]

  for other_job in jobs { expect find(top(), other_job) is none }
}

test "a forged receipt can't add lines or control a terminal" {
  expect put(top(), :undo, "one\ntwo\u{1b}[2J")
  found = find(top(), :undo) else panic("it was just put there")
  expect found.lines().size == 1 and not found.contains("\u{1b}")
}
