// Trees with every kind of file, and what a shift should make of them, worked out by hand from
// SPEC.md. It shares no code with the program.
import file_details
import io
import system
import ./imitated_attributes { capability_at, capability_for, set_capability }
import ./helpers { mode_at, owner_at }
import ./stored_lists { list_at, list_naming, set_list }

// Some IDs trade places and some move up by one, so a second shift would show. The users and the
// groups never agree, so a mix-up would too.
pub const mixed_mappings =
  "--from 0:2,2:2,3:2,5:3 --to 2:2,0:2,8:2,6:2 --from-groups 0:4,5:3 --to-groups 4:4,1:3"

// User 3 is in two old ranges, user 7's new range is too short, and group 4 is in no range.
const new_users: List<u32?> = [2, 3, 0, none, 9, 6, 7, none]
const new_groups: List<u32?> = [4, 5, 6, 7, none, 1, 2, 3]
const old_ids: List<u32?> = [0, 1, 2, 3, 4, 5, 6, 7]

pub type SmallId = u32 where it <= 7
pub type Form = folder | plain | set_id | capable(root: SmallId?) | link | pipe

pub table Place | path: Str {
  top           | "."
  usr           | "./usr"
  bin           | "./usr/bin"
}

type Permissions = u16 where it <= 7
type Entries = List<(SmallId, Permissions)> where it.size <= 2

// Who an access control list names.
pub data Named { users: Entries = [], groups: Entries = [] }

// Returns no bytes if there's no list, and none if one of its IDs isn't in these tables.
fn stored(named: Named?, users: [u32?], groups: [u32?]) -> List<u8>? {
  list = named else return some([])
  var named_users = List<(u32, u16)>(), named_groups = List<(u32, u16)>()
  for (id, permissions) in list.users { named_users.push((try users[id], permissions)) }
  for (id, permissions) in list.groups { named_groups.push((try groups[id], permissions)) }
  list_naming(named_users, named_groups)
}

// A regular file with a `second_place` has a hard link there. Only a regular file or a folder gets
// its `access` list, and only a folder its `inherited` one.
pub data Node {
  form: Form,
  user: SmallId,
  group: SmallId,
  place: Place,
  second_place: Place? = none,
  access: Named? = none,
  inherited: Named? = none,
}

fn Node.is_regular(self) -> Bool { @form is :plain | :set_id | :capable(_) }

fn Node.mode(self) -> Int {
  match @form {
    :set_id => 0o6755
    :link => 0o777
    else => 0o755
  }
}

pub data Lists { access: List<u8> = [], inherited: List<u8> = [] }

fn Node.lists(self, users: [u32?], groups: [u32?]) -> Lists? {
  if @form is :link | :pipe { return Lists {} }
  inherited = if @form is :folder { @inherited } else { none }
  Lists {
    access: try stored(@access, users, groups),
    inherited: try stored(inherited, users, groups),
  }
}

pub data State { owner: Text, mode: Int, capability: List<u8>, lists: Lists }

fn Node.before(self) -> State {
  capability = if @form is :capable(root) { capability_for(root) } else { [] }
  lists = @lists(old_ids, old_ids) else panic("every ID is there")
  State { owner: "{@user}:{@group}", mode: @mode(), capability, lists }
}

fn Node.after(self) -> State {
  (some(user), some(group)) = (new_users[@user], new_groups[@group]) else return @before()
  var state = State { ..@before(), owner: "{user}:{group}" }
  if @form is :capable(some(root)) { state.capability = capability_for(new_users[root] else root) }
  if @lists(new_users, new_groups) is some(lists) { state.lists = lists }
  state
}

// Each name in a tree, as the report spells it, with its file.
pub type ModelTree { nodes: Map<Text, Node> }

fn path_of(name: Str) -> Path { system.any_path("tree{name[1..]}") }

fn create(path: Path, node: Node) {
  match node.form {
    :folder => io.make_folders(path)
    :link => file_details.make_symlink("nowhere", path)
    :pipe => file_details.make_pipe(path, 0o600)
    :plain | :set_id | :capable(_) => io.save(path, "")
  }

  file_details.chown(path, node.user, node.group)
  if node.form is not :link { file_details.chmod(path, node.mode()) }
  if node.form is :capable(root) { set_capability(path, capability_for(root)) }

  Lists { access, inherited } = node.before().lists
  if not access.is_empty() { set_list(path, :access, access) }
  if not inherited.is_empty() { set_list(path, :inherited, inherited) }
}

// Makes the folder "tree", with these files in it.
pub fn ModelTree.create(files: [Node]) -> ModelTree {
  var nodes = Map<Text, Node>()
  for place in Place.all {
    nodes[place.path] = Node { form: :folder, user: 0, group: 0, place }
  }

  for name, folder in nodes { create(path_of(name), folder) }

  for number, node in files {
    name = "{node.place.path}/{number}"
    create(path_of(name), node)
    nodes[name] = node
    if node.is_regular() and node.second_place is some(place) {
      second_name = "{place.path}/{number}-again"
      file_details.make_hard_link(path_of(name), path_of(second_name))
      nodes[second_name] = node
    }
  }

  ModelTree { nodes }
}

fn state_of(name: Str, node: Node) -> State {
  path = path_of(name)
  capability = if node.is_regular() { capability_at(path) } else { [] }
  lists = if node.form is :link | :pipe {
    Lists {}
  } else {
    Lists { access: list_at(path, :access), inherited: list_at(path, :inherited) }
  }

  State { owner: owner_at(path), mode: mode_at(path), capability, lists }
}

// What has to hold at any moment: no file has a third owner or list, and one that doesn't map is
// untouched.
pub fn ModelTree.expect_no_harm(self) {
  for name, node in @nodes {
    found = state_of(name, node)
    (before, after) = (node.before(), node.after())
    expect [before.owner, after.owner].has(found.owner)
    expect [before.lists.access, after.lists.access].has(found.lists.access)
    expect [before.lists.inherited, after.lists.inherited].has(found.lists.inherited)
    if before == after { expect (name, found) == (name, before) }
  }
}

pub fn ModelTree.expect_shifted(self) {
  for name, node in @nodes { expect (name, state_of(name, node)) == (name, node.after()) }
}

pub fn ModelTree.expect_untouched(self) {
  for name, node in @nodes { expect (name, state_of(name, node)) == (name, node.before()) }
}

// Whether a privileged file is without its set-ID bits or its capability.
pub fn ModelTree.is_stripped(self, name: Str) -> Bool {
  node = @nodes.get(name) else panic("it's there")
  (found, before) = (state_of(name, node), node.before())
  found.mode != before.mode or found.capability.size < before.capability.size
}

// Checks that the file which was made as `name`, and is at `new_name`, is wholly shifted or undone.
pub fn ModelTree.expect_finished(self, name: Str, new_name: Str, is_undone: Bool) {
  node = @nodes.get(name) else panic("it's there")
  expected = if is_undone { node.before() } else { node.after() }
  expect (new_name, state_of(new_name, node)) == (new_name, expected)
}

// Gives the file with this number one more name, outside the tree, unless it's a folder. Returns
// its names in the tree if a shift would change it.
pub fn ModelTree.share(self, number: Int) -> List<Text> {
  names =
    @nodes.keys().filter(name => name.ends_with("/{number}") or name.ends_with("/{number}-again"))
  node = @nodes.get(names[0]) else panic("it's there")
  if node.form is :folder { return [] }
  file_details.make_hard_link(path_of(names[0]), system.any_path("outside-{number}"))
  if node.before() == node.after() { [] } else { names }
}

fn ModelTree.unmappable_lines(self) -> List<Text> {
  @nodes.entry_list().sorted_by(entry => entry.key[..]).filter_map(entry => {
    Node { user, group, .. } = entry.value
    match (new_users[user], new_groups[group]) {
      (none, none) => "unmappable user {user} and group {group}: {entry.key}\n"
      (none, _) => "unmappable user {user}: {entry.key}\n"
      (_, none) => "unmappable group {group}: {entry.key}\n"
      _ if entry.value.lists(new_users, new_groups) is none =>
        "unmappable access list: {entry.key}\n"
      else => none
    }
  })
}

pub fn ModelTree.exit_code(self) -> Int {
  if @unmappable_lines().is_empty() { 0 } else { 3 }
}

pub fn ModelTree.folder_count(self) -> Int { @nodes.count((_, node) => node.form is :folder) }

// The report of a finished shift in which every folder is a subtree.
pub fn ModelTree.report(self) -> Text {
  lines = @unmappable_lines()
  folders = @folder_count()
  "{lines.join("")}{@nodes.size} files, {lines.size} unmappable; {folders} subtrees, 0 failed\n"
}

// The same, for its undo.
pub fn ModelTree.undo_report(self) -> Text {
  "{@nodes.size} files, 0 left alone; {@folder_count()} subtrees, 0 failed\n"
}
