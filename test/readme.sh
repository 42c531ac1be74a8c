#!/bin/sh
# Callers copy the README's example, so this checks it just as it's written there.
set -e
mkdir -p tmp/readme
example=tmp/readme/main.stet
sed -n '/^```stet$/,/^```$/p' README.md | sed '/^```/d; s|team/shadowsync|../../shadowsync|' > $example
test "$(stet run $example)" = "Plan: 1 like"

cat >> $example <<'END'

// A peer can send any edit, and so can choose the values that the hub has to diff.
pub fn merge_and_diff(edit working: Note, change: Change, shadow: Note) -> List<Change> {
  claim never panics

  _ = patch(edit working, change)
  diff(shadow, working)
}

test "a peer can't make the hub's diff for another peer overflow" {
  before = Note { likes: 1 }
  var after = copy before
  for more in [-1, Int.min_value()] { _ = patch(edit after, :like(more)) }
  var shadow = copy before
  expect Differ.new(diff, patch).apply(edit shadow, diff(before, after)).is_empty()
  expect shadow == after
}
END
stet prove $example merge_and_diff
stet test $example
