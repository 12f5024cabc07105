import ./helpers { translation }

fn parsed(text: Str) -> Mapping { Mapping.read(text) else panic("a test's mapping is valid") }

test "a mapping reads back as it's written" {
  text = each("0:1", "100000:65536", "5:1,0:3", "0:4294967295", "4294967294:1")
  expect "{parsed(text)}" == text
}

test "a malformed mapping is refused" {
  text = each("", "5", "5:", ":5", "5:0", "-1:5", "+1:5", "1:2:3", "1:2,", "a:b", "1: 2")
  expect Mapping.read(text) is none
}

test "a range can't go past the last ID" {
  text = each("4294967295:1", "4294967294:2", "1:4294967295", "0:99999999999999999999")
  expect Mapping.read(text) is none
}

test "an ID keeps its offset in the range at the same position" {
  ids = translation("1000:10,0:5", "50:10,7000:5")
  expect ids.new_id(1000) == 50 and ids.new_id(1009) == 59
  expect ids.new_id(0) == 7000 and ids.new_id(4) == 7004
  expect ids.new_id(each(5, 999, 1010)) is none
  expect translation("0:1", "4294967294:1").new_id(0) == 4294967294
}

test "an ID in two old ranges doesn't map" {
  ids = translation("0:10,5:10", "100:10,200:10")
  expect ids.new_id(4) == 104 and ids.new_id(10) == 205
  expect ids.new_id(each(5, 9)) is none
}

test "an ID has no place if its new range is too short or missing" {
  ids = translation("0:10,20:10", "100:5")
  expect ids.new_id(4) == 104
  expect ids.new_id(each(5, 20)) is none
}

test "new ranges may touch, but not overlap" {
  from = parsed("0:10,20:10")
  expect Translation.between(from, parsed("100:10,110:10")) is not none
  expect Translation.between(from, parsed(each("100:10,109:10", "5:1,50:1,0:10"))) is none
}

test "an owner maps only if both its user and its group do" {
  shift = Shift { users: translation("0:10", "100:10"), groups: translation("0:5", "200:5") }
  expect shift.new_owner(Owner { user: 9, group: 4 }) == Owner { user: 109, group: 204 }
  expect shift.new_owner(Owner { user: 9, group: 5 }) is none
  expect shift.new_owner(Owner { user: 10, group: 4 }) is none
}

test "a second shift does harm only if it moves a new ID" {
  for (from, to) in [("0:10", "10:10"), ("0:10", "0:10"), ("0:5,5:5", "0:5,20:5")] {
    expect not translation(from, to).may_move_twice()
  }

  harmless = translation("0:10", "10:10")
  harmful = each(translation("0:10", "9:10"), translation("0:5,20:5", "20:5,0:5"))
  expect Shift { users: harmful, groups: harmless }.may_move_twice()
  expect Shift { users: harmless, groups: harmful }.may_move_twice()
}
