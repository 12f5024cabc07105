#!/bin/sh
# Runs the built program, $PROGRAM, on real trees. The scenarios are listed at the end.
set -eu

expect_equal() {
  [ "$1" = "$2" ] || { echo "expected '$2', but got '$1'"; exit 1; }
}

# Runs a command, saves what it prints in the files out and err, and checks its exit code.
expect_exit() {
  expected_code=$1
  shift
  code=0
  "$@" > out 2> err || code=$?
  [ "$code" = "$expected_code" ] || { echo "$*: exited with $code: $(cat out err)"; exit 1; }
}

# Runs a shift whose mappings overlap, with any more options, and checks its exit code.
expect_shift() {
  expect_exit "$1" "$PROGRAM" shift "$2" --from 0:65536 --to 1000:65536 ${3:-}
}

# Checks that every file that `find` lists, given the other arguments, has this USER:GROUP.
expect_owner() {
  expected_owner=$1
  shift
  expect_equal "$(find "$@" -printf '%U:%G\n' | sort -u)" "$expected_owner"
}

modes_and_times() {
  find rootfs -printf '%m %T@ %p\n'
}

# Makes rootfs, saves its modes in the file modes_before, and sets has_capabilities.
make_every_kind_of_file() {
  mkdir -p rootfs/bin rootfs/dev rootfs/tmp rootfs/home
  touch outside rootfs/bin/su rootfs/bin/ping rootfs/bin/arping rootfs/tmp/scratch rootfs/home/stray
  touch "rootfs/home/$(printf 'two\nlines')" "rootfs/home/$(printf 'not\377utf8')"
  cp /bin/true rootfs/bin/su
  truncate -s 1T rootfs/home/image  # It's set-ID too, but is too large to read as a program.
  ln rootfs/bin/su rootfs/tmp/su
  ln -s "$PWD/outside" rootfs/home/link
  ln -s nowhere rootfs/tmp/dangling
  mkfifo rootfs/dev/pipe
  mknod rootfs/dev/null c 1 3 || true  # A container may not allow it.

  # The last of these has a path that's longer than the system's limit of 4,096 bytes.
  long=$(printf '%0250d' 0)
  (cd rootfs && for _ in $(seq 20); do mkdir "$long" && cd -P "$long"; done && touch deep)

  chown -hR 100000:100005 rootfs outside
  chown 7:100000 rootfs/home/stray
  chmod 1777 rootfs/tmp
  chmod 2775 rootfs/home rootfs/home/image
  chmod 6755 rootfs/bin/su rootfs/dev/pipe  # Linux drops a pipe's bits too, unlike the fake disk.
  has_capabilities=false
  if setcap cap_net_raw=ep rootfs/bin/ping &&
    setcap -n 100000 cap_net_raw=ep rootfs/bin/arping; then
    has_capabilities=true
  fi
  modes_and_times > modes_before
}

# The mappings overlap, so a second shift would show.
check_shift_and_repeat() {
  warning=
  for tree in rootfs "$PWD/rootfs/"; do
    expect_exit 3 "$PROGRAM" shift "$tree" --from 100000:65536 --to 101000:65536 --subtree-size 2
    expect_equal "$(head -n -1 out)" "unmappable user 7: ./home/stray"
    expect_equal "$(cut -d , -f 1 err)" "$warning"
    warning="idshift: this tree was already shifted"

    expect_owner 101000:101005 rootfs ! -name stray
    expect_equal "$(stat -c %u:%g rootfs/home/stray)" 7:100000
    expect_equal "$(stat -c %u:%g outside)" 100000:100005
    modes_and_times | cmp - modes_before
    if $has_capabilities; then
      expect_equal "$(getcap -n rootfs/bin/ping)" "rootfs/bin/ping cap_net_raw=ep"
      expect_equal "$(getcap -n rootfs/bin/arping)" \
        "rootfs/bin/arping cap_net_raw=ep [rootid=101000]"
    fi
  done
}

check_undo_and_shift_again() {
  expect_exit 0 "$PROGRAM" undo rootfs
  expect_owner 100000:100005 rootfs ! -name stray
  expect_equal "$(stat -c %u:%g rootfs/home/stray)" 7:100000
  modes_and_times | cmp - modes_before
  expect_exit 3 "$PROGRAM" shift rootfs --from 100000:65536 --to 101000:65536
}

check_capability_taken_away() {
  $has_capabilities || return 0
  setcap -r rootfs/bin/ping
  expect_exit 2 "$PROGRAM" undo rootfs
  expect_equal "$(head -n -1 err)" "./bin/ping: changed since the survey"
  expect_exit 3 "$PROGRAM" undo rootfs --accept-changes
  expect_equal "$(head -n -1 out)" "left alone: ./bin/ping"
  expect_equal "$(getcap -n rootfs/bin/ping)" ""
  expect_equal "$(getcap -n rootfs/bin/arping)" "rootfs/bin/arping cap_net_raw=ep [rootid=100000]"
}

check_help_and_other_mappings() {
  expect_exit 0 "$PROGRAM" --help
  expect_exit 2 "$PROGRAM" shift rootfs --from 101000:65536 --to 0:65536
}

# A capability whose root is shifted to 0 reads back in another form, which the worker meets under
# the program's second name.
check_capability_shifted_to_host() {
  $has_capabilities || return 0
  mkdir to_host
  touch to_host/ping
  ln to_host/ping to_host/ping6
  chown -R 100000:100000 to_host
  setcap -n 100000 cap_net_raw=ep to_host/ping
  expect_exit 0 "$PROGRAM" shift to_host --from 100000:65536 --to 0:65536
  expect_equal "$(getcap -n to_host/ping)" "to_host/ping cap_net_raw=ep"
  expect_exit 0 "$PROGRAM" undo to_host
  expect_equal "$(getcap -n to_host/ping)" "to_host/ping cap_net_raw=ep [rootid=100000]"
}

check_readme_example() (
  mkdir demo
  cd demo
  mkdir -p rootfs/etc rootfs/home
  touch rootfs/etc/passwd rootfs/home/notes rootfs/home/stray
  chown -R 100000:100000 rootfs
  chown 101000:101000 rootfs/home/notes
  chown 7 rootfs/home/stray

  expect_exit 3 "$PROGRAM" shift rootfs --from 100000:65536 --to 200000:65536
  expect_equal "$(head -n -1 out)" "unmappable user 7: ./home/stray"
  expect_equal "$(tail -n 1 out)" "6 files, 1 unmappable; 1 subtree, 0 failed"
  expect_owner 201000:201000 rootfs/home/notes
  expect_owner 7:100000 rootfs/home/stray
  expect_owner 200000:200000 rootfs ! -name notes ! -name stray

  expect_exit 0 "$PROGRAM" undo rootfs
  expect_equal "$(cat out)" "6 files, 0 left alone; 1 subtree, 0 failed"
)

check_linked_copy() {
  mkdir original
  touch original/file
  cp -al original linked
  expect_exit 2 "$PROGRAM" shift original --from 0:65536 --to 1000:65536
  expect_equal "$(head -n -1 err)" "./file: also has a name outside the tree"
  cp --remove-destination linked/file original/file
  expect_exit 0 "$PROGRAM" shift original --from 0:65536 --to 1000:65536
  expect_equal "$(stat -c %u original/file) $(stat -c %u linked/file)" "1000 0"
}

check_half_shifted_tree() {
  mkdir -p outer/half/inner
  touch outer/half/inner/file outer/half/stuck
  if chattr +i outer/half/stuck; then
    code=0
    "$PROGRAM" shift outer/half --from 0:65536 --to 1000:65536 > out || code=$?
    chattr -i outer/half/stuck
    expect_equal $code 1

    mv outer/half outer/moved
    for tree in outer/moved outer/moved/inner outer; do
      expect_shift 2 $tree
      grep -qF "the shift of $(pwd -P)/outer/moved is unfinished" err
    done

    mv outer/half.idshift outer/moved.idshift
    expect_shift 0 outer/moved
    expect_owner 1000:1000 outer/moved
    expect_shift 0 outer
  fi
}

# A shift that a file keeps from finishing can be abandoned, with that file still in its way.
check_abandoned_shift() {
  mkdir -p abandoned/tmp
  chmod 1777 abandoned/tmp
  mkfifo abandoned/tmp/pipe
  ln abandoned/tmp/pipe abandoned/tmp/again
  expect_shift 1 abandoned
  expect_exit 0 "$PROGRAM" undo abandoned
  expect_owner 0:0 abandoned
}

# A journal that can't be removed is discarded by a later run, and no file is shifted twice.
check_hindered_discard() {
  mkdir -p holder/rootfs
  touch holder/rootfs/file
  expect_shift 0 holder/rootfs
  if chattr +i holder; then
    code=0
    "$PROGRAM" shift holder/rootfs --from 0:65536 --to 1000:65536 --discard-journal > out 2> err ||
      code=$?
    chattr -i holder
    expect_equal "$code $(cat out)" "2 2 files, 0 unmappable; 1 subtree, 0 failed"
    grep -qF "the journal couldn't be removed" err
  fi

  for _ in 1 2; do
    expect_shift 0 holder/rootfs --discard-journal
    expect_equal "$(ls -A holder) $(stat -c %u holder/rootfs/file)" "rootfs 1000"
  done
}

# A journal isn't discarded if its report is lost.
check_lost_report() {
  back="shift holder/rootfs --from 1000:65536 --to 0:65536 --discard-journal"
  code=0
  "$PROGRAM" $back > /dev/full 2> err || code=$?
  expect_equal $code 2
  expect_exit 0 "$PROGRAM" undo holder/rootfs --discard-journal
  expect_equal "$(ls -A holder) $(stat -c %u holder/rootfs/file)" "rootfs 1000"
}

if ! { touch probe && chown 100000:100000 probe; } 2> /dev/null; then
  echo "only root can give files away" > "$SKIP_FILE"
  exit 0
fi

# These go on from each other, in rootfs.
make_every_kind_of_file
check_shift_and_repeat
check_undo_and_shift_again
check_capability_taken_away
check_help_and_other_mappings

# So do these, in holder.
check_hindered_discard
check_lost_report

# Each of these has a tree of its own.
check_readme_example
check_capability_shifted_to_host
check_linked_copy
check_half_shifted_tree
check_abandoned_shift
