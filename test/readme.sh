#!/bin/sh
# Callers copy the README's examples, so this checks them just as they're written there.
set -e
mkdir -p tmp/readme tmp/saving tmp/quiet tmp/upgraded

block() {
  awk -v wanted="$1" '/^```$/ { inside = 0 } inside; /^```stet$/ { inside = ++count == wanted }' README.md |
    sed 's|team/shadowsync|../../shadowsync|'
}

# The second needs the first's types and functions. Each run of it is a restart of both ends.
{ block 2; block 1 | sed '/^import/d; /^fn main/,$d'; } > tmp/saving/main.stet
stet build tmp/saving/main.stet --dev -o tmp/saving/app
rm -f tmp/saving/*.json
for likes in 0 1 2; do
  test "$(cd tmp/saving && ./app)" = "Plan: $likes at the hub, $((likes + 1)) here"
done

# The fourth replaces two of the second's lines, and carries on from its saves.
{ sed '/^data Note/d; /^fn differ()/d' tmp/saving/main.stet; block 4; } > tmp/upgraded/main.stet
stet build tmp/upgraded/main.stet --dev -o tmp/upgraded/app
test "$(cd tmp/saving && ../upgraded/app)" = "Plan: 3 at the hub, 4 here"

# The third replaces the second's main. Its second run restores both ends, and its third has a hub
# that starts afresh.
{ sed '/^fn main/,/^}/d' tmp/saving/main.stet; block 3; } > tmp/quiet/main.stet
stet build tmp/quiet/main.stet --dev -o tmp/quiet/app
rm -f tmp/quiet/*.json
test "$(cd tmp/quiet && ./app)" = "1 at the hub, in 3 messages"
test "$(cd tmp/quiet && ./app)" = "2 at the hub, in 4 messages"
rm tmp/quiet/server.json
test "$(cd tmp/quiet && ./app)" = "1 at the hub, in 3 messages"

example=tmp/readme/main.stet
block 1 > $example
test "$(stet run $example)" = "Plan: 1 like"

cat >> $example <<'END'

// A peer can send any edit, and so can choose the values that the hub has to diff.
pub fn merge_and_diff(edit working: Note, change: Change, shadow: Note) -> List<Change> {
  claim never panics

  _ = patch(edit working, change)
  diff(shadow, working)
}

test "a peer can't make the hub's diff for another peer overflow" {
  before = Note { likes: 1 }
  var after = copy before
  for more in [-1, Int.min_value()] { _ = patch(edit after, :like(more)) }
  var shadow = copy before
  expect Differ.new(diff, patch).apply(edit shadow, diff(before, after)).is_empty()
  expect shadow == after
}
END
stet prove $example merge_and_diff
stet test $example
