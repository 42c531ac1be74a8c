#!/bin/sh
# Callers copy the examples in README.md and docs/, so this checks them just as they're written there.
set -e
mkdir -p tmp/readme tmp/saving tmp/quiet tmp/upgraded

# Prints the example on a page.
block() {
  awk '/^```$/ { inside = 0 } inside; /^```stet$/ { inside = 1 }' "$1" |
    sed 's|team/shadowsync|../../shadowsync|'
}

# The one on saving needs the README's types and functions. Each run of it is a restart of both ends.
{ block docs/saving.md; block README.md | sed '/^import/d; /^fn main/,$d'; } > tmp/saving/main.stet
stet build tmp/saving/main.stet --dev -o tmp/saving/app
rm -f tmp/saving/*.json
for likes in 0 1 2; do
  test "$(cd tmp/saving && ./app)" = "Plan: $likes at the hub, $((likes + 1)) here"
done

# The one on upgrading replaces two of that one's lines, and carries on from its saves.
{ sed '/^data Note/d; /^fn differ()/d' tmp/saving/main.stet; block docs/upgrading.md; } > tmp/upgraded/main.stet
stet build tmp/upgraded/main.stet --dev -o tmp/upgraded/app
test "$(cd tmp/saving && ../upgraded/app)" = "Plan: 3 at the hub, 4 here"

# The one on staying quiet replaces that one's main. Its second run restores both ends, and its third
# has a hub that starts afresh.
{ sed '/^fn main/,/^}/d' tmp/saving/main.stet; block docs/staying-quiet.md; } > tmp/quiet/main.stet
stet build tmp/quiet/main.stet --dev -o tmp/quiet/app
rm -f tmp/quiet/*.json
test "$(cd tmp/quiet && ./app)" = "1 at the hub, in 3 messages"
test "$(cd tmp/quiet && ./app)" = "2 at the hub, in 4 messages"
rm tmp/quiet/server.json
test "$(cd tmp/quiet && ./app)" = "1 at the hub, in 3 messages"

example=tmp/readme/main.stet
block README.md > $example
test "$(stet run $example)" = "Plan: 1 like"

cat >> $example <<'END'

// A peer can send any edit, and so can choose the values that the hub has to diff.
pub fn merge_and_diff(edit working: Note, change: Change, shadow: Note) -> List<Change> {
  claim never panics

  _ = patch(edit working, change)
  diff(shadow, working)
}

test "a peer can't make the hub's diff for another peer overflow" {
  before = Note { likes: 1 }
  var after = copy before
  for more in [-1, Int.min_value()] { _ = patch(edit after, :like(more)) }
  var shadow = copy before
  expect Differ.new(diff, patch).apply(edit shadow, diff(before, after)).is_empty()
  expect shadow == after
}
END
stet prove $example merge_and_diff
stet test $example
