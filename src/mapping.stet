// ID mappings, and the arithmetic of moving an owner from one mapping to another.
import bytes { Bytes }

// The next number, 2^32 - 1, tells the system to leave an owner as it is.
const max_id = 0xffff_fffe

pub type Id = Int where 0 <= it <= max_id
type Count = Int where 1 <= it <= max_id + 1

pub data Range { start: Id, count: Count } where start + count - 1 <= max_id

fn Range.has(self, id: Int) -> Bool { @start <= id < @start + @count }

fn Range.overlaps(self, other: Range) -> Bool {
  claim result == (@has(other.start) or other.has(@start))

  @start < other.start + other.count and other.start < @start + @count
}

fn parse_range(text: Str) -> Range? {
  (start_digits, count_digits) = text.cut(':')
  start = try Id.of(try start_digits.parse_digits(10))
  count = try Count.of(try (try count_digits).parse_digits(10))
  if start + count - 1 > max_id { return none }
  Range { start, count }
}

pub data Mapping { ranges: List<Range> }

pub Mapping is Shown, FromText {
  misfit = "must be START:COUNT[,START:COUNT...], covering IDs up to 4294967294"

  fn text(self) -> Text {
    @ranges.map(range => "{range.start}:{range.count}").join(",")
  }

  fn read(text: Str) -> Mapping? {
    var ranges = List<Range>()
    for piece in text.split(',') { ranges.push(try parse_range(piece)) }
    Mapping { ranges }
  }
}

fn are_apart(ranges: [Range]) -> Bool {
  for later in 0..ranges.size {
    for earlier in 0..later {
      if ranges[earlier].overlaps(ranges[later]) { return false }
    }
  }

  true
}

// Moves user IDs, or group IDs, from each old range to the new range at the same position.
pub type Translation { pub readonly from: Mapping, pub readonly to: Mapping }
  // allow(slow-guard): The ranges come from a command line, and Linux takes only 340 in a mapping.
  claim every later in 0..@to.ranges.size {
    every earlier in 0..later { not @to.ranges[earlier].overlaps(@to.ranges[later]) }
  }

pub Translation is Equal
pub Translation is Bytes

// Returns none if the new ranges overlap, since two IDs could then become one.
pub fn Translation.between(from: Mapping, to: Mapping) -> Translation? {
  claim if result is some(made) { made.from == from and made.to == to }
  claim (result is none) == any later in 0..to.ranges.size {
    any earlier in 0..later { to.ranges[earlier].overlaps(to.ranges[later]) }
  }

  if are_apart(to.ranges) { Translation { from, to } } else { none }
}

spec fn is_only_range_of(id: Int, ranges: [Range], position: Int) -> Bool {
  every other in 0..ranges.size {
    (0 <= id - ranges[other].start < ranges[other].count) == (other == position)
  }
}

// Returns none for an ID that has no place in the new mapping.
pub fn Translation.new_id(self, id: Id) -> Id? {
  // An ID in exactly one old range keeps its offset, if the matching range has room for it.
  claim every position in 0..min(@from.ranges.size, @to.ranges.size) {
    offset = id - @from.ranges[position].start
    if is_only_range_of(id, @from.ranges, position) and offset < @to.ranges[position].count {
      result is some(moved) and moved == @to.ranges[position].start + offset
    }
  }

  // No other ID maps.
  claim if result is not none {
    any position in 0..min(@from.ranges.size, @to.ranges.size) {
      is_only_range_of(id, @from.ranges, position)
        and id - @from.ranges[position].start < @to.ranges[position].count
    }
  }

  // Nobody is given an ID outside the new mapping.
  claim if result is some(moved) {
    any range in @to.ranges { range.start <= moved < range.start + range.count }
  }

  position = try @from.ranges.find_where(range => range.has(id))
  if @from.ranges.find_last_where(range => range.has(id)) != position { return none }

  offset = id - @from.ranges[position].start
  matching = try @to.ranges.get(position)
  if offset < matching.count { matching.start + offset } else { none }
}

pub proof fn ids_never_merge(translation: Translation, first: Id, second: Id) {
  claim if first != second and translation.new_id(first) is not none {
    translation.new_id(first) != translation.new_id(second)
  }
}

spec fn Translation.is_safe_to_repeat(self) -> Bool {
  every id: Id {
    if @new_id(id) is some(once) and @new_id(once) is some(twice) { twice == once }
  }
}

// Whether an ID that has been moved could be moved on by a second shift.
fn Translation.may_move_twice(self) -> Bool {
  claim result or @is_safe_to_repeat()

  for position in 0..min(@from.ranges.size, @to.ranges.size) {
    source = @from.ranges[position]
    if source.start != @to.ranges[position].start
        and @to.ranges.any(range => range.overlaps(source)) {
      return true
    }
  }

  false
}

pub data Owner { user: Id, group: Id }

pub Owner is Bytes

pub Owner is Shown {
  fn text(self) -> Text { "{@user}:{@group}" }
}

pub data Shift { users: Translation, groups: Translation }

pub fn Shift.may_move_twice(self) -> Bool {
  claim result or (@users.is_safe_to_repeat() and @groups.is_safe_to_repeat())

  @users.may_move_twice() or @groups.may_move_twice()
}

pub fn Shift.is_in_new_ranges(self, user: Int, group: Int) -> Bool {
  @users.to.ranges.any(range => range.has(user))
    and @groups.to.ranges.any(range => range.has(group))
}

// Whether files are on their way to their new owners, or back to their surveyed ones.
pub type Direction = shift | undo

// Whether these are the new user and the new group of a file that had this owner.
pub spec fn Shift.maps_to(self, owner: Owner, user: Int?, group: Int?) -> Bool {
  @users.new_id(owner.user) is some(new_user)
    and @groups.new_id(owner.group) is some(new_group)
    and user == new_user
    and group == new_group
}

// Returns none unless both the user and the group map, so that no file ends up half shifted.
pub fn Shift.new_owner(self, owner: Owner) -> Owner? {
  claim match result {
    some(moved) =>
      @users.new_id(owner.user) == moved.user and @groups.new_id(owner.group) == moved.group
    none => @users.new_id(owner.user) is none or @groups.new_id(owner.group) is none
  }

  Owner { user: try @users.new_id(owner.user), group: try @groups.new_id(owner.group) }
}
