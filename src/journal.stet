// The journal is a folder beside the tree, whose files each appear whole or not at all.
// journal_files.stet lists them. Anything else in the folder is the operator's, as is a link or a
// folder that has one of their names.
//
// The claims here spell the names out, so they also check that earlier journals are still found.
import bytes { Bytes }
import error
import file_details
import io
import system
import unix
import ./journal_files { FileKind, Stage, done_file, is_own_name, left_file, stage_of }
import ./left_alone { LeftAlone }
import ./mapping { Direction, Shift }
import ./survey { Subtree }

// Tells a tree from one that was later put at the same path. It has no device number, since that
// can change when the machine restarts.
pub data TreeId { inode: Int, created: Int? }

pub data Plan { tree: TreeId, shift: Shift, subtree_count: Size }

Plan is Bytes { is_saved = true }

pub data Undo { was_shift_finished: Bool }

Undo is Bytes { is_saved = true }

// Its inode number tells it from other journals, even if it's renamed.
pub type Journal { path: Path, pub readonly folder: io.Folder, pub readonly inode: Int }

// Whoever can write the journal decides what the workers do to the tree.
pub fn Journal.check_trusted(self) {
  metadata = file_details.metadata_of(@folder)
  if metadata.user != Process.user() or (metadata.mode & 0o022) != 0 {
    fail error.other("another user can write to the journal {@folder.name}")
  }
}

// A link could lead into the tree, where the journal would be given away, or into another tree.
fn check_not_link(path: Path) {
  if file_details.metadata(path, follow: false)?.kind == :link {
    fail error.other("the journal {path.display()} is a symbolic link")
  }
}

pub fn Journal.open_or_create(path: Path) -> Journal {
  check_not_link(path)
  io.make_private_folders(path)
  io.sync_parent(path)  // An earlier run may have been killed before it synced the folder's name.
  Journal.open(path)
}

pub fn Journal.open(path: Path) -> Journal {
  folder = io.Folder.open_to_edit(path)
  inode = file_details.metadata_of(folder).inode
  journal = Journal { path, folder, inode }
  journal.check_trusted()
  journal
}

// Returns none if there's no journal.
pub fn Journal.find(path: Path) -> Journal? {
  check_not_link(path)
  if io.exists(path) { Journal.open(path) } else { none }
}

pub fn Journal.name(self) -> Str { @folder.name }

fn Journal.has_file(self, name: Str) -> Bool {
  is_own_name(name) and @folder.stat(name)?.kind == :file
}

// Returns the names of the journal's own files, or just of those that one stage has saved.
fn Journal.own_files(self, stage: Stage? = none) -> List<Text> {
  claim if succeeds {
    every name in result { is_own_name(name) }
  }

  @folder.list_names()
    .filter(name => (stage is none or stage_of(name) == stage) and @has_file(name))
}

// Returns the name of something in the folder that isn't one of the journal's files.
pub fn Journal.find_stranger(self) -> Text? {
  @folder.list_names().filter(name => not @has_file(name)).first()
}

fn Journal.obstacle(self, name: Str) -> error.Error {
  error.other("{@folder.name_of(name)} isn't one of the journal's files")
}

fn Journal.check_in_place(self) {
  opened = file_details.metadata_of(@folder)
  found = file_details.metadata(@path, follow: false)
  if found?.device != opened.device or found?.inode != opened.inode {
    fail error.other("the journal {@folder.name} was moved or removed while this run had it open")
  }
}

// Keeps other runs out until the result is dropped.
pub fn Journal.lock(self) -> io.Lock {
  lock = @folder.lock(0s) catch io.Error { reason: :busy, .. } {
    if @has_file(FileKind.undo.stem) {
      fail error.other("another run has this tree. Let it finish the undo")
    }

    fail error.other("another run is shifting this tree")
  }

  @check_in_place()  // The run that had the lock before may have discarded this folder.
  lock
}

fn Journal.damage(self, file: Str) -> error.Error {
  error.other("the journal is damaged: {@folder.name_of(file)} is missing or unreadable")
}

// Returns none if no survey has been finished, in which case no owner has been changed.
pub fn Journal.read_plan(self) -> Plan? {
  claim if succeeds {
    match result {
      some(plan) => any io.Folder.read(_, file) returned saved {
        file == "plan" and bytes.try_decode<Plan>(saved) == plan
      }
      none => io.Folder.read(_, "plan") failed io.Error { reason: :missing, .. }
    }
  }

  file = FileKind.plan.stem
  saved = @folder.read(file) catch io.Error { reason: :missing, .. } {
    names = @own_files()
    if names.has(FileKind.retired.stem) { return none }
    if names.any(name => stage_of(name) is some(:shift | :undo)) { fail @damage(file) }
    return none
  }

  some(bytes.try_decode<Plan>(saved) else fail @damage(file))
}

pub fn Journal.read_subtree(self, number: Int) -> Subtree {
  claim if succeeds {
    any io.Folder.read(_, name) returned saved {
      name == "subtree-{number}" and bytes.try_decode<Subtree>(saved) == result
    }
  }

  file = FileKind.subtree.numbered(number)
  bytes.try_decode<Subtree>(@folder.read(file)) else fail @damage(file)
}

// Saves the subtrees that `fill` adds, durably, and returns their count. They're numbered from 0.
pub fn Journal.save_survey<E>(
  self,
  fill: fn(fn(Subtree) fails io.Error) fails E | io.Error,
) -> Size {
  var files = List<Text>()
  fill(subtree => {
    file = FileKind.subtree.numbered(files.size)
    @folder.save(file, bytes.encode(subtree), durable: false)
    files.push(file)
  })

  @folder.sync_all(files)
  @folder.sync()
  files.size
}

pub fn Journal.save_plan(self, plan: Plan) {
  claim if succeeds {
    io.Folder.save(_, "plan", bytes.encode(plan), durable: true) returned _
  }

  @folder.save(FileKind.plan.stem, bytes.encode(plan))
}

// Returns none if the journal has no such file of its own. Either the name is free, or the operator
// has given it to a folder, a link, or something else that isn't a regular file, such as a pipe.
fn Journal.read_if_saved(self, file: Str) -> List<u8>? {
  @folder.read(file) catch io.Error { reason: :missing | :is_folder | :link | :not_file, .. } {
    return none
  }
}

// Whether a read has shown that no regular file has this name.
spec fn was_found_unsaved(file: Str) -> Bool {
  io.Folder.read(_, file) failed io.Error { reason: :missing | :is_folder | :link | :not_file, .. }
}

// Returns none if no undo has begun.
pub fn Journal.read_undo(self) -> Undo? {
  claim if succeeds {
    match result {
      some(undo) => any io.Folder.read(_, file) returned saved {
        file == "undo" and bytes.try_decode<Undo>(saved) == undo
      }
      none => was_found_unsaved("undo")
    }
  }

  file = FileKind.undo.stem
  saved = try @read_if_saved(file)
  some(bytes.try_decode<Undo>(saved) else fail @damage(file))
}

// Saves what each subtree is to leave alone, in place of any lists of an undo that never began.
pub fn Journal.begin_undo(self, undo: Undo, left_alone: [LeftAlone]) {
  claim never uses files except [files.read, io.Folder.remove, io.Folder.sync, io.Folder.save]

  for name in @own_files(stage: :undo) { @folder.remove(name, durable: false) }
  @folder.sync()
  for number, left in left_alone { @save_left_alone(:undo, number, left) }
  @folder.save(FileKind.undo.stem, bytes.encode(undo))
}

pub fn Journal.was_reached(self, inode: Int) -> Bool { @has_file(FileKind.undo_at.numbered(inode)) }

pub fn Journal.mark_reached(self, inode: Int) { @folder.save(FileKind.undo_at.numbered(inode), []) }

// Gives up the plan in one step, so that a half-emptied journal is never taken for a damaged one.
pub fn Journal.retire_plan(self) {
  retired = FileKind.retired.stem
  if @folder.stat(retired) is some(found) and found.kind is not :file { fail @obstacle(retired) }
  @folder.rename(FileKind.plan.stem, retired)
}

pub fn Journal.empty_if_retired(self) {
  claim before io.Folder.remove { Journal.has_file(_, "retired") returned true }
  claim never uses files except [files.read, io.Folder.remove, io.Folder.sync]

  if @has_file(FileKind.retired.stem) { @remove_retired() }
}

// The retired plan goes last, since it's what says that the other files no longer count.
fn Journal.remove_retired(self) {
  @folder.sync()
  for name in @own_files() {
    if name != FileKind.retired.stem { @folder.remove(name, durable: false) }
  }

  @folder.sync()
  @folder.remove(FileKind.retired.stem)
}

// Removes the journal's files and then its folder, or nothing if anything else is in there.
pub fn Journal.discard(self) {
  claim before io.Folder.remove(folder, name) { folder.name == @folder.name and is_own_name(name) }
  claim before io.remove_folder_if_empty { Journal.check_in_place returned _ }
  claim if succeeds { io.remove_folder_if_empty returned true }

  // No file goes while there's a plan that needs it.
  claim before io.Folder.remove {
    io.Folder.exists(_, "plan") returned false or Journal.retire_plan returned _
  }

  // None of these goes into a folder or follows a link.
  claim never uses files except [
    files.read,
    Journal.retire_plan,
    io.Folder.sync,
    io.Folder.remove,
    io.remove_folder_if_empty,
  ]

  @check_in_place()
  if @find_stranger() is some(name) { fail @obstacle(name) }
  if @folder.exists(FileKind.plan.stem) { @retire_plan() }
  @remove_retired()
  if not io.remove_folder_if_empty(@path) { fail @folder.error("", :not_empty) }
}

// What has been read may have been saved by a run that was killed before it was durable.
pub fn Journal.sync(self) { @folder.sync() }

spec fn left_prefix(direction: Direction) -> Str {
  if direction is :shift { "left-" } else { "undo-left-" }
}

pub fn Journal.read_left_alone(self, direction: Direction, number: Int) -> LeftAlone {
  claim if succeeds {
    (any io.Folder.read(_, name) returned saved {
      name == "{left_prefix(direction)}{number}" and bytes.try_decode<LeftAlone>(saved) == result
    }) or was_found_unsaved("{left_prefix(direction)}{number}")
  }

  file = left_file(direction, number)
  saved = @read_if_saved(file) else return LeftAlone {}
  bytes.try_decode<LeftAlone>(saved) else fail @damage(file)
}

pub fn Journal.save_left_alone(self, direction: Direction, number: Int, left: LeftAlone) {
  claim if succeeds and not left.paths.is_empty() {
    io.Folder.save(
      _,
      "{left_prefix(direction)}{number}",
      bytes.encode(left),
      durable: true,
    ) returned _
  }

  if not left.paths.is_empty() {
    @folder.save(left_file(direction, number), bytes.encode(left))
  }
}

pub fn Journal.is_done(self, direction: Direction, number: Int) -> Bool {
  @has_file(done_file(direction, number))
}

pub fn Journal.unfinished(self, direction: Direction, subtree_count: Size) -> List<Int> {
  claim if succeeds {
    every number in 0..subtree_count {
      result.has(number) or Journal.is_done(_, direction, number) returned true
    }
  }

  List.filled_by(subtree_count, number => number).filter(number => not @is_done(direction, number))
}

pub fn Journal.is_finished(self, direction: Direction, plan: Plan) -> Bool {
  @unfinished(direction, plan.subtree_count).is_empty()
}

// A subtree that this run has taken on. It has to be either journaled as done or released.
pub unique type Claim { pub readonly number: Int } must finish

// Claims every subtree that isn't done, and puts the one with the lowest number last.
pub fn Journal.claim_unfinished(self, direction: Direction, subtree_count: Size) -> List<Claim> {
  claim if succeeds {
    every number in 0..subtree_count {
      Journal.is_done(_, direction, number) returned true
        or any claimed in result { claimed.number == number }
    }
  }

  numbers = @unfinished(direction, subtree_count)
  var claims = List<Claim>()
  for number in reverse numbers { claims.push(Claim { number }) }
  claims
}

pub fn Journal.mark_done(self, direction: Direction, take claimed: Claim) {
  Claim { number } = take claimed
  @folder.save(done_file(direction, number), [])
}

// Makes a subtree unfinished again, durably.
pub fn Journal.reopen(self, direction: Direction, number: Int) {
  claim never uses files except [files.read, io.Folder.remove]

  file = done_file(direction, number)
  if @has_file(file) { @folder.remove(file) }
}

// Whether the subtree has been found to be done, or has been marked as done.
pub spec fn is_journaled(direction: Direction, number: Int) -> Bool {
  Journal.is_done(_, direction, number) returned true
    or any Journal.mark_done(_, marked, claimed) returned _ {
      marked == direction and claimed.number == number
    }
}

// Leaves the subtree for the next run.
pub fn Claim.release(take self) { Claim { number: _ } = take self }
