import clock { FakeRandom }
import system { FakeDisk }
import unix { FakeProcess }
import ./helpers { shift_between, translation }
import ./mapping { Mapping, Range, Translation }

with Fs, Disk, FileInfo, FileControl = FakeDisk.new(),
  Process = FakeProcess.new(),
  Random = FakeRandom.new()

fn subtree_at(root: Str) -> Subtree { Subtree { root, records: [], nested: [] } }

fn plan_of(subtree_count: Size) -> Plan {
  Plan { tree: TreeId { inode: 2, created: 5 }, shift: shift_between("0:9", "5:9"), subtree_count }
}

fn fill_journal() {
  journal = Journal.open_or_create("journal")
  count = journal.save_survey(add => for root in ["usr", ""] { add(subtree_at(root)) })
  journal.save_plan(plan_of(count))
}

test "a new journal has no plan" { expect Journal.open_or_create("journal").read_plan() is none }

test "whenever the power fails, a plan that's there has all of its subtrees" {
  cut = each(0..40)
  Disk.power_loss_after = cut
  has_saved = {
    fill_journal()
    true
  } catch _ {
    false
  }

  if cut == 39 { expect has_saved }  // So every step has been tried.
  Disk.restart(each(0..6))

  journal = Journal.open_or_create("journal")
  plan = journal.read_plan()
  if has_saved or plan is not none {
    expect plan == plan_of(2)
    expect journal.read_subtree(0) == subtree_at("usr")
    expect journal.read_subtree(1) == subtree_at("")
  }
}

// Marks one of three subtrees as done and releases the others. Returns those that were claimed.
fn finish_only(journal: Journal, finished: Int) -> List<Int> {
  var numbers = List<Int>()
  for claimed in take journal.claim_unfinished(:shift, 3) {
    numbers.push(claimed.number)
    if claimed.number == finished {
      journal.mark_done(:shift, take claimed) catch e { panic("the disk works: {e}") }
    } else {
      claimed.release()
    }
  }

  numbers
}

test "a released subtree can be claimed again, and a done one can't" {
  journal = Journal.open_or_create("journal")
  expect finish_only(journal, 1) == [2, 1, 0]
  expect finish_only(journal, 2) == [2, 0]
  expect finish_only(journal, 0) == [0]
  expect finish_only(journal, 0) == []
}

test "an undo's progress is kept apart from its shift's" {
  journal = Journal.open_or_create("journal")
  _ = finish_only(journal, 1)
  left = LeftAlone { paths: Set.of(["note"]) }
  journal.save_left_alone(:undo, 0, left)
  expect journal.unfinished(:undo, 3) == [0, 1, 2]
  expect journal.read_left_alone(:undo, 0) == left
  expect journal.read_left_alone(:shift, 0) == LeftAlone {}
}

test "a plan that's damaged or lost isn't taken for a fresh start" {
  fill_journal()
  journal = Journal.open_or_create("journal")
  _ = finish_only(journal, 0)
  if each(true, false) { io.remove("journal/plan") } else { io.save("journal/plan", "junk") }
  expect journal.read_plan() fails e and "{e}".contains("the journal is damaged")
}

test "a journal that another user can write is refused" {
  fill_journal()
  if each(true, false) {
    file_details.chown("journal", 1000, none)
  } else {
    file_details.chmod("journal", each(0o770, 0o707))
  }

  expect Journal.open_or_create("journal") fails e and "{e}".contains("another user can write")
  expect Journal.open("journal") fails e and "{e}".contains("another user can write")
}

test "a damaged subtree isn't taken for an empty one" {
  fill_journal()
  io.save("journal/subtree-1", each("", "junk"))
  expect Journal.open("journal").read_subtree(1) fails e and "{e}".contains("is damaged")
}

test "the journal lasts, even if the run that made its folder was killed before syncing it" {
  file_details.make_folder("journal", 0o700, durable: false)
  fill_journal()
  _ = finish_only(Journal.open_or_create("journal"), 1)
  Disk.restart(each(0..6))

  journal = Journal.open("journal")
  expect journal.read_plan() == plan_of(2) and journal.unfinished(:shift, 2) == [0]
}

// Returns a journal that has every kind of file.
fn full_journal() -> Journal {
  fill_journal()
  journal = Journal.open("journal")
  left = LeftAlone { paths: Set.of(["note"]) }
  journal.save_left_alone(:shift, 0, left)
  journal.begin_undo(Undo { was_shift_finished: true }, [left])
  journal.mark_reached(12)
  for direction in Direction.all { journal.mark_done(direction, Claim { number: 0 }) }
  journal
}

test "a journal's files have the names that earlier releases gave them" {
  _ = full_journal()
  expect io.list_names("journal") == [
    "done-0", "left-0", "plan", "subtree-0", "subtree-1", "undo", "undo-at-12", "undo-left-0",
    "undone-0",
  ]
}

test "an undo begins without any earlier undo's files, and with all of its shift's" {
  full_journal().begin_undo(Undo { was_shift_finished: true }, [])
  expect io.list_names("journal") == ["done-0", "left-0", "plan", "subtree-0", "subtree-1", "undo"]
}

test "any file that's saved after the survey shows that a plan was lost" {
  fill_journal()
  io.remove("journal/plan")
  journal = Journal.open("journal")
  expect journal.read_plan() is none

  io.save("journal/{each("left-0", "done-0", "undo", "undo-left-0", "undone-0", "undo-at-12")}", "")
  expect journal.read_plan() fails e and "{e}".contains("the journal is damaged")
}

test "a discarded journal is gone for good, and what's beside it stays" {
  journal = full_journal()
  io.save("journal.old", "mine")
  journal.discard()
  Disk.restart(each(0..6))
  expect io.list_names(".") == ["journal.old"]
}

test "whenever the power fails in a discard, the journal is whole or has no plan" {
  journal = full_journal()
  names = io.list_names("journal")
  cut = each(0..30)
  Disk.power_loss_after = cut
  journal.discard() catch _ { expect cut < 29 }  // So every step has been tried.
  Disk.restart(each(0..6))

  remains = Journal.find("journal") else return
  if remains.read_plan() is not none { expect io.list_names("journal") == names }
  remains.discard()
  expect not io.exists("journal")
}

type Stranger = file | folder | link

test "nothing is discarded from a folder that holds something else too" {
  journal = full_journal()
  match each(Stranger.all) {
    :file => io.save("journal/{each("notes", "plan.bak", "done-", "undo-log", "backup-1")}", "")
    :folder => io.make_folders("journal/{each("rootfs", "done-7")}")
    :link => file_details.make_symlink("..", "journal/done-7")
  }

  names = io.list_names("journal")
  expect journal.discard() fails e and "{e}".contains("isn't one of the journal's files")
  expect io.list_names("journal") == names
}

test "a journal that's no longer at its path is neither locked nor discarded" {
  journal = full_journal()
  io.rename("journal", "moved")
  is_replaced = each(false, true)
  if is_replaced { io.make_private_folders("journal") }

  expect journal.lock() fails e and "{e}".contains("was moved or removed")
  expect journal.discard() fails e and "{e}".contains("was moved or removed")
  expect io.exists("moved/plan") and io.exists("journal") == is_replaced
}

// A command line can't give a mapping that has no ranges.
type Ranges = List<Range> where not it.is_empty()

// The system only reports a time whose nanoseconds are part of a second.
fn make_valid(edit time: system.FileTime) {
  time.subsecond_nanos = time.subsecond_nanos.floor_mod(1_000_000_000)
}

test "workers read the very plan and subtree that were saved" (
  tree: TreeId,
  old_ranges: Ranges,
  new_range: Range,
  drawn: Subtree,
) {
  var subtree = copy drawn
  for edit record in subtree.records {
    if edit record.privileges is some(privileges) { make_valid(edit privileges.modified) }
    if edit record.times is some(times) { make_valid(edit times.modified) }
  }

  users = Translation.between(Mapping { ranges: old_ranges }, Mapping { ranges: [new_range] })
    else panic("one range overlaps no other")
  groups = translation("0:9,20:9", "50:9,5:9")
  plan = Plan { tree, shift: Shift { users, groups }, subtree_count: 1 }

  journal = Journal.open_or_create("journal")
  _ = journal.save_survey(add => add(subtree))
  journal.save_plan(plan)
  expect journal.read_plan() == plan and journal.read_subtree(0) == subtree
}
