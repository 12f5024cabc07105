// Files that also have a name outside the tree.
import file_details
import io
import system
import server/scenarios { run_command, write_file }
import /src/model { Node }
import ./support/machine { expect_refusal, on_disk, owner }
import ./support/mixed_tree {
  expect_next_run_to_match, expect_next_undo_to_match, mixed_command, with_model_tree,
}
import ./support/small_tree {
  accepting_undo, expect_shifted_by, expect_undo_refused, finish_shift, shift_command,
  shift_some_or_all, undo_command, undo_with_a_failure, undone_leaving, with_tree,
}

type SharedNodes = List<(Node, Bool)> where it.size <= 6

test "a file that's shared with another tree is refused until it's replaced by a copy"
    with scenarios {
  with_tree(() => {
    on_disk(() => file_details.make_hard_link("tree/etc/hosts", "hosts"))
    expect_refusal(shift_command, "./etc/hosts: also has a name outside the tree\n")
    expect_shifted_by(0)

    on_disk(() => io.copy_file("hosts", "tree/etc/hosts"))
    finish_shift()
    expect_shifted_by(10)
    expect owner("hosts") == "0:0"
  })
}

test "a tree is refused just if its shift would change a file outside it" (drawn: SharedNodes)
    with scenarios {
  set_time_limit(120s)
  with_model_tree(drawn.map(((node, _)) => node), model => {
    var names = List<Text>()
    for number, (_, is_shared) in drawn {
      if is_shared { names.append(on_disk(() => model.share(number))) }
    }

    if names.is_empty() { return expect_next_run_to_match(model) }

    ending = run_command(mixed_command)
    expect ending.exit_code == 2 and ending.stdout == ""
    lines = names.sorted().map(name => "{name}: also has a name outside the tree\n")
    expect ending.stderr.cut_text("idshift: ").0 == lines.join("")
    on_disk(() => model.expect_untouched())
  })
}

test "an undo is refused for a name outside the tree, even if it's being resumed" with scenarios {
  with_tree(() => {
    shift_some_or_all()
    if each(false, true) { _ = undo_with_a_failure() }
    on_disk(() => file_details.make_hard_link("tree/etc/hosts", "hosts"))
    expect_undo_refused(each(undo_command, accepting_undo), ["etc/hosts"])

    on_disk(() => io.remove("hosts"))
    expect run_command(undo_command) == undone_leaving([])
  })
}

test "a new name inside the tree, or an outside name of a new file, is only a change"
    with scenarios {
  with_tree(() => {
    finish_shift()
    write_file("outside", "")
    on_disk(() => {
      file_details.chown("outside", 10, 10)
      io.make_folders("tree/new")
      file_details.make_hard_link("tree/etc/hosts", "tree/new/hosts")
      io.remove("tree/home/note")
      for name in ["new/other", "home/note"] {
        file_details.make_hard_link("outside", system.any_path("tree/{name}"))
      }
    })

    expect run_command(accepting_undo)
      == undone_leaving(["home/note", "new", "new/hosts", "new/other"])
    expect owner("tree/etc/hosts") == "0:0" and owner("outside") == "10:10"
  })
}

test "an undo is refused just if it would change a file outside the tree" (drawn: SharedNodes)
    with scenarios {
  set_time_limit(120s)
  with_model_tree(drawn.map(((node, _)) => node), model => {
    expect_next_run_to_match(model)
    var names = List<Text>()
    for number, (_, is_shared) in drawn {
      if is_shared { names.append(on_disk(() => model.share(number))) }
    }

    if names.is_empty() { return expect_next_undo_to_match(model) }
    expect_undo_refused(accepting_undo, names.map(name => copy name[2..]))
    on_disk(() => model.expect_shifted())
  })
}
