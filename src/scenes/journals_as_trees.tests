// A journal that's named as the tree to shift or undo.
import file_details
import io
import system
import server/scenarios { run_command, write_file }
import ./support/machine { change_times, expect_refusal, names_in, on_disk, owner }
import ./support/small_tree { command_for, finish_shift, undo_command, undone_leaving, with_tree }

type Suffixes = List<Suffix> where it.size <= 3

table Suffix | text: Str {
  journal    | ".idshift"
  no_dot     | "idshift"
  capitals   | ".IDSHIFT"
  other      | ".old"
}

test "a loop over every folder doesn't give a journal away" with scenarios {
  with_tree(() => {
    finish_shift()
    expect_refusal(command_for("tree.idshift"), "is a journal")
    expect owner("tree.idshift") == "0:0" and names_in(".") == ["data", "tree", "tree.idshift"]
    expect run_command(undo_command) == undone_leaving([])
  })
}

test "a folder is refused just if its real name is a journal's, however it's spelled" (
  suffixes: Suffixes,
) with scenarios {
  set_time_limit(120s)
  with_tree(() => {
    path = "holder.idshift/web{suffixes.map(suffix => suffix.text).join("")}"
    write_file("{path}/inner.idshift/plan", "")
    on_disk(() => file_details.make_symlink(system.any_path(path), "alias"))
    spelling = each(copy path, "{path}/", "./{path}/.", "/here/{path}", "{path}/inner.idshift/..")
    if suffixes.last() is not some(:journal) {
      expect run_command(command_for(spelling)).exit_code == 0
      expect owner(system.any_path("{path}/inner.idshift/plan")) == "10:10"
      return
    }

    before = change_times()
    for name in [spelling, "alias", "alias/", "alias/."] {
      expect_refusal(command_for(name), "is a journal")
    }

    expect change_times() == before
  })
}

test "a journal that an earlier release shifted can still be undone" with scenarios {
  with_tree(() => {
    finish_shift()
    on_disk(() => io.rename("tree.idshift", "disguised"))
    expect run_command(command_for("disguised")).exit_code == 0
    on_disk(() => {
      io.rename("disguised", "tree.idshift")
      io.rename("disguised.idshift", "tree.idshift.idshift")
    })

    expect_refusal(undo_command, "another user can write")
    expect run_command("undo tree.idshift --discard-journal").exit_code == 0
    expect run_command(undo_command) == undone_leaving([])
  })
}
