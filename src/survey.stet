// Records who owns each file before anything changes, and splits the records into subtrees.
//
// A file's present owner can't say whether it has been shifted, since the old and new mappings may
// share IDs. So a new owner is only ever worked out from the owner that's recorded here.
import bytes { Bytes }
import file_details
import file_trees
import io
import system
import unix
import ./access_lists { AccessLists }
import ./hard_links { HardLinks }
import ./mapping { Direction, Id, Owner, Shift }
import ./marks { Mark }
import ./privileges { Privileges }

pub type Kind = regular | folder | other

// Tells a file from a later one that's given its inode number. Only a regular file or a folder has
// `created`, and only on a file system that keeps it. The tree's top has a TreeId instead.
pub data Times { modified: system.FileTime, created: Int? }

// One name in the tree. `path` is relative to the tree's top, whose own path is empty.
pub data Record {
  path: Text,
  kind: Kind,
  inode: Int,
  owner: Owner,
  privileges: Privileges?,
  times: Times? = none,
  // Only a regular file or a folder has them, and not in an old survey.
  lists: AccessLists? = none,
}

// Returns none if the file's lists stay as they are.
pub fn Record.new_lists(self, shift: Shift) -> AccessLists? {
  if shift.new_owner(@owner) is none { return none }
  (try @lists).shifted(shift)
}

// The lists that a worker gives the file. Returns none if they stay as they are.
pub fn Record.lists_after(self, shift: Shift, direction: Direction) -> AccessLists? {
  shifted = try @new_lists(shift)
  if direction is :shift { shifted } else { copy @lists }
}

// Whether the file's owner, its group or an ID in its lists has no place in the new mapping.
pub fn Record.is_unmappable(self, shift: Shift) -> Bool {
  shift.new_owner(@owner) is none or (@lists is some(lists) and lists.shifted(shift) is none)
}

// The folder at `root` and all that's below it, apart from the subtrees whose roots are `nested`.
pub data Subtree { root: Text, records: List<Record>, nested: List<Text> }

pub Subtree is Bytes { is_saved = true }

// The survey has met the top of a tree whose own shift is unfinished.
pub data MarkedFolder { path: Text, mark: Mark }

fn check_unmarked(folder: io.File, path: Str) {
  found = marks.find(folder.handle) catch cause { fail folder.error(cause) }
  if found is some(mark) { fail MarkedFolder { path, mark } }
}

fn owner_of(metadata: unix.Metadata) -> Owner {
  user = Id.of(metadata.user) else panic("the system reports a valid user")
  group = Id.of(metadata.group) else panic("the system reports a valid group")
  Owner { user, group }
}

pub table kind_of(kind: system.FileKind) -> Kind {
  :file   => :regular
  :folder => :folder
  else    => :other
}

// Passes `use` the regular file or the folder at `path`.
pub inline fn with_handle<E>(
  folder: io.Folder,
  path: Str,
  kind: Kind,
  use: fn(system.OpenFile) fails E | io.Error,
) {
  match kind {
    :regular => use(folder.open(path).handle)
    :folder if path.is_empty() => use(folder.handle)
    :folder => use(folder.subfolder(path).handle)
    :other => {}  // A link or a device can't be opened.
  }
}

pub fn creation_time(handle: system.OpenFile) -> Int? {
  match FileInfo.id_of(handle) {
    :ok(identity) => identity.created
    :unsupported => none
    :failed(cause) => fail cause
  }
}

fn record_of(path: Str, metadata: unix.Metadata) -> Record {
  Record {
    path,
    kind: kind_of(metadata.kind),
    inode: metadata.inode,
    owner: owner_of(metadata),
    privileges: Privileges.of_file(metadata),
  }
}

fn examine(entry: file_trees.WalkEntry, kind: system.FileKind, edit links: HardLinks) -> Record {
  path = system.decode_file_name(entry.relative_path)
  if kind is not :file | :folder {
    metadata = file_trees.metadata_of(entry) else fail file_trees.error_at(entry, :missing)
    if metadata.kind != kind { fail file_trees.error_at(entry, :changed) }
    links.add(path, owner_of(metadata), metadata)
    return Record {
      ..record_of(path, metadata),
      times: Times { modified: metadata.modified, created: none },
    }
  }

  file = file_trees.open_entry(entry) else fail file_trees.error_at(entry, :missing)

  // The mark is read first, or a run on this folder could change its owner and end in between.
  if kind is :folder { check_unmarked(file, path) }
  metadata = file_details.metadata_of(file)
  if metadata.kind != kind { fail file_trees.error_at(entry, :changed) }

  links.add(path, owner_of(metadata), metadata)
  created = creation_time(file.handle) catch cause { fail file.error(cause) }
  lists = AccessLists.of(file.handle, kind is :folder) catch cause { fail file.error(cause) }
  Record {
    ..record_of(path, metadata),
    privileges: if kind is :file { Privileges.of_regular_file(file, metadata) } else { none },
    times: Times { modified: metadata.modified, created },
    lists,
  }
}

// Collects the records of a depth-first walk, in which all that's below a folder comes right after
// that folder. So a subtree is always cut off the ends of the lists.
type Splitter {
  min_size: Int,
  records: List<Record> = [],
  nested: List<Text> = [],
  open_folders: List<Position> = [],
}

// Where a folder's part of each list begins.
type Position { records: Size, nested: Size }

fn Splitter.add(edit self, take record: Record) {
  if record.kind is :folder {
    @open_folders.push(Position { records: @records.size, nested: @nested.size })
  }

  @records.push(record)
}

// Returns the folder that has just ended as a subtree, unless it's small enough to join its parent.
fn Splitter.leave_folder(edit self) -> Subtree? {
  start = @open_folders.pop() else panic("a folder is entered before it's left")
  is_top = @open_folders.is_empty()
  if not is_top and @records.size - start.records < @min_size { return none }

  records = @records.split_off(start.records)
  nested = @nested.split_off(start.nested)
  root = copy records[0].path
  @nested.push(root)
  Subtree { root, records, nested }
}

// Passes each subtree to `keep`. Every one but the last, which is the top's, has at least
// `min_size` records. Fails if any part of the tree can't be read, or is in another shift.
pub fn split<E>(tree: io.Folder, min_size: Int, keep: fn(Subtree) fails E | io.Error) -> HardLinks {
  var splitter = Splitter { min_size }, links = HardLinks.new()
  lists = AccessLists.of(tree.handle, is_folder: true) catch cause { fail tree.error("", cause) }
  splitter.add(Record { ..record_of("", file_details.metadata_of(tree)), lists })

  file_trees.walk_in(tree, entry => {
    match entry.event {
      :found(kind) => splitter.add(examine(entry, kind, edit links))
      :leaving(_) => if splitter.leave_folder() is some(subtree) { keep(subtree) }
      :failed(reason) => fail file_trees.error_at(entry, reason)
    }

    :enter
  })

  // The walk doesn't say when it gives up on a folder that was moved away.
  if splitter.open_folders.size != 1 { fail tree.error("", :changed) }
  keep(splitter.leave_folder() else panic("the top is always a subtree"))
  links
}

// Counts each file's names as they are now. Fails if any part of the tree can't be read, or with
// `refuses_marks`, if any is in another shift.
pub fn count_names(tree: io.Folder, refuses_marks: Bool) -> HardLinks {
  var links = HardLinks.new()
  file_trees.walk_in(tree, entry => {
    match entry.event {
      :found(kind) => {
        path = system.decode_file_name(entry.relative_path)
        metadata = file_trees.metadata_of(entry) else fail file_trees.error_at(entry, :missing)
        links.add(path, owner_of(metadata), metadata)
        if refuses_marks and kind is :folder {
          folder = file_trees.open_entry(entry) else fail file_trees.error_at(entry, :missing)
          check_unmarked(folder, path)
        }
      }
      :leaving(_) => {}
      :failed(reason) => fail file_trees.error_at(entry, reason)
    }

    :enter
  })

  links
}
