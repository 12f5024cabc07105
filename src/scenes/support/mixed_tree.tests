// Trees that are compared with the model. They have every kind of file, several ranges and other
// mappings for groups.
import server/scenarios { CommandResult, power_loss, run_command }
import /src/main { with_machine }
import /src/model { ModelTree, Named, Node, mixed_mappings }
import ./machine { on_disk, sync_tree_disk }
import ./small_tree { next_warning, undo_command }

pub const mixed_command = "shift tree {mixed_mappings} --subtree-size 1 -j 2"

pub const mappable_list = Named { users: [(0, 7), (2, 4)], groups: [(0, 5), (5, 1)] }
const unmappable_list = Named { users: [(1, 6)], groups: [(4, 5)] }

pub const mixed_files: List<Node> = [
  Node {
    form: :capable(5),
    user: 0,
    group: 5,
    place: :bin,
    second_place: :usr,
    access: mappable_list,
  },
  Node { form: :set_id, user: 5, group: 1, place: :usr, second_place: :top },
  Node { form: :capable(0), user: 3, group: 0, place: :bin },
  Node { form: :set_id, user: 2, group: 4, place: :top, access: mappable_list },
  Node { form: :plain, user: 6, group: 7, place: :usr, access: unmappable_list },
  Node { form: :folder, user: 7, group: 4, place: :top },
  Node {
    form: :folder,
    user: 1,
    group: 1,
    place: :top,
    access: mappable_list,
    inherited: mappable_list,
  },
  Node { form: :link, user: 4, group: 3, place: :bin },
  Node { form: :pipe, user: 1, group: 2, place: :top },
]

pub const max_mixed_operations = 800

pub type MixedOperation = Int where 1 <= it <= max_mixed_operations

pub type Nodes = List<Node> where it.size <= 10

pub fn with_model_tree(nodes: [Node], scene: fn(ModelTree)) {
  with_machine(:imitated, () => {
    model = on_disk(() => ModelTree.create(nodes))
    sync_tree_disk()
    scene(model)
  })
}

pub fn expect_next_run_to_match(model: ModelTree) {
  on_disk(() => model.expect_no_harm())
  stderr = next_warning(:shift, model.folder_count())
  expect run_command(mixed_command)
    == CommandResult { exit_code: model.exit_code(), stdout: model.report(), stderr }
  power_loss()
  on_disk(() => model.expect_shifted())
}

// Runs the undo once more, and checks that its work is complete and durable.
pub fn expect_next_undo_to_match(model: ModelTree) {
  on_disk(() => model.expect_no_harm())
  stderr = next_warning(:undo, model.folder_count())
  expect run_command(undo_command) == CommandResult { stdout: model.undo_report(), stderr }
  power_loss()
  on_disk(() => model.expect_untouched())
}
