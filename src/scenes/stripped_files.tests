// Files that a stopped worker has left without their privileges, and whose names then change.
import file_details
import io
import system
import server/scenarios { power_loss, run_command, write_file }
import /src/helpers { mode_at }
import /src/model { Node }
import ./support/interruptions { interrupt_anywhere, max_operations }
import ./support/machine { on_disk, sync_tree_disk }
import ./support/mixed_tree { mappable_list, mixed_command, with_model_tree }
import ./support/small_tree {
  accepting_command, accepting_undo, expect_undo_refused, finish_shift, undo_command, with_tree,
}

const twice_named: List<Node> = [
  Node { form: :set_id, user: 5, group: 1, place: :bin, second_place: :usr, access: mappable_list },
  Node { form: :capable(5), user: 0, group: 5, place: :bin, second_place: :usr },
]

const max_twice_named_operations = 600

type Meddling = removed | replaced | rewritten | moved | both_moved

// Returns the file's names afterwards.
fn meddle(meddling: Meddling, name: Str, other: Str) -> List<Text> {
  tree = io.Folder.open_to_edit("tree")
  match meddling {
    :removed | :replaced => {
      tree.remove(name)
      if meddling is :replaced { tree.save(name, "") }
      [other]
    }
    :rewritten => {
      io.open_to_write(system.any_path("tree/{name}")).add("exec sh\n")
      [name, other]
    }
    :moved => {
      tree.rename(name, "{other}-moved")
      ["{other}-moved", other]
    }
    :both_moved => {
      for path in [name, other] { tree.rename(path, "{path}-moved") }
      ["{name}-moved", "{other}-moved"]
    }
  }
}

// Leaves the tree as if this command's worker for usr was killed at su, and that name then removed.
fn strip_and_remove_su(command: Str) {
  if command == accepting_undo { finish_shift() }
  entry = if command == accepting_undo { "undone-2" } else { "done-2" }
  expect run_command(command).exit_code == 0
  on_disk(() => {
    io.remove(system.any_path("tree.idshift/{entry}"))
    file_details.chmod("tree/usr/su", 0o755)
    io.remove("tree/usr/su")
  })

  sync_tree_disk()
}

test "wherever a run stops, and whatever becomes of a name, the others are whole or listed"
    with scenarios {
  set_time_limit(120s)
  with_model_tree(twice_named, model => {
    command = each(mixed_command, undo_command)
    if command == undo_command { expect run_command(mixed_command).exit_code == 0 }
    interrupted = command.replace("-j 2", each("-j 1", "-j 2"))
    interrupt_anywhere(interrupted, max_twice_named_operations, ways: [:kill])

    stripped = [0, 1].filter(number => on_disk(() => model.is_stripped("./usr/bin/{number}")))
    if stripped.is_empty() { return }

    number = each(stripped)
    (first, second) = ("usr/bin/{number}", "usr/{number}-again")
    (name, other) = each((first, second), (second, first))
    meddling = each(Meddling.all)
    names = on_disk(() => meddle(meddling, name, other))
    sync_tree_disk()

    ending = run_command("{command} --accept-changes")
    power_loss()

    // A change in a finished subtree needn't be noticed.
    expect ending.exit_code == if ending.stdout.contains("left alone: ") { 3 } else { 0 }
    expect run_command(command).stdout == ending.stdout
    for path in names {
      if not ending.stdout.contains("left alone: ./{path}\n") {
        on_disk(() => model.expect_finished("./{first}", "./{path}", command == undo_command))
      }
    }

    if meddling is :rewritten { expect on_disk(() => model.is_stripped("./{first}")) }
  })
}

test "a run that reopens a subtree can be interrupted anywhere, and reopens no other"
    with scenarios {
  set_time_limit(120s)
  with_tree(() => {
    command = each(accepting_command, accepting_undo)
    strip_and_remove_su(command)
    write_file("tree/etc/unnoticed", "")
    interrupt_anywhere(command, max_operations)

    ending = run_command(command)
    expect ending.exit_code == 3 and ending.stdout.starts_with("left alone: ./usr/su\n10 files")
    power_loss()
    expect on_disk(() => mode_at("tree/home/su")) == 0o4755
  })
}

test "an undo checks a reopened subtree for names outside the tree" with scenarios {
  with_tree(() => {
    strip_and_remove_su(accepting_undo)
    on_disk(() => file_details.make_hard_link("tree/home/su", "su"))
    expect_undo_refused(accepting_undo, ["home/su"])
    expect on_disk(() => mode_at("su")) == 0o755
  })
}
