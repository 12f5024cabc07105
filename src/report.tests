import ./helpers { shift_between, translation }

fn subtree_of(root: Str, files: [(Str, u16, u16)]) -> Subtree {
  records = files.map(((path, user, group)) => {
    Record { path, kind: :regular, inode: 1, owner: Owner { user, group }, privileges: none }
  })

  Subtree { root, records, nested: [] }
}

test "every unmappable file is listed in order, with the IDs that have no place" {
  var report = Report.new(shift_between("0:10", "100:10"))
  report.add_subtree(subtree_of("usr", [("usr", 0, 0), ("usr/a", 10, 0), ("usr/b", 0, 11)]))
  report.add_subtree(subtree_of("", [("", 12, 13)]))
  expect report.text([]) == """
    unmappable user 12 and group 13: .
    unmappable user 10: ./usr/a
    unmappable group 11: ./usr/b
    4 files, 3 unmappable; 2 subtrees, 0 failed

    """
}

test "a user is judged by the users' mapping, and a group by the groups'" {
  shift = Shift { users: translation("0:10", "100:10"), groups: translation("20:10", "200:10") }
  var report = Report.new(shift)
  report.add_subtree(subtree_of("", [("a", 0, 20), ("b", 0, 0), ("c", 20, 20), ("d", 20, 0)]))
  expect report.text([]) == """
    unmappable group 0: ./b
    unmappable user 20: ./c
    unmappable user 20 and group 0: ./d
    4 files, 3 unmappable; 1 subtree, 0 failed

    """
}

test "every failed subtree is listed with its worker's errors" {
  var report = Report.new(shift_between("0:10", "100:10"))
  for root in ["etc", "usr", ""] { report.add_subtree(subtree_of(root, [(root, 0, 0)])) }
  failures = [
    Failure { number: 1, cause: :worker(:exited(1)), error_output: "one\ntwo".bytes },
    Failure { number: 2, cause: :worker(:killed(9)), error_output: [] },
  ]

  expect report.text(failures) == """
    failed subtree ./usr: its worker exited with code 1
        one
        two
    failed subtree .: its worker was killed by signal 9
    3 files, 0 unmappable; 3 subtrees, 2 failed

    """
}

test "the files that were left alone come in order, after the unmappable ones" {
  var report = Report.new(shift_between("0:10", "100:10"))
  report.add_subtree(subtree_of("", [("z", 10, 0)]))
  report.add_left_alone(LeftAlone { paths: Set.of(["z", "a\nb"]) })
  report.add_left_alone(LeftAlone { paths: Set.of(["usr/b", ""]) })
  expect report.text([]) == """
    unmappable user 10: ./z
    left alone: .
    left alone: ./a\\x0ab
    left alone: ./usr/b
    left alone: ./z
    1 file, 1 unmappable; 1 subtree, 0 failed

    """
}

test "a file's name can't forge a line, and isn't cut short" {
  expect shown_path("a\nb") == `./a\x0ab` and shown_path(`a\x0ab`) == `./a\\x0ab`
  expect shown_path(system.decode_file_name([0xff])) == `./\x{ff}`
  expect shown_path("x".repeat(5000)).size == 5002
}

test "a worker's errors can't control the terminal" {
  var report = Report.new(shift_between("0:10", "100:10"))
  report.add_subtree(subtree_of("", []))
  failure = Failure { number: 0, cause: :worker(:exited(1)), error_output: ['a', 0x1b, 0xff] }
  expect report.text([failure]).lines()[1] == `    a\x1b\x{ff}`
}
