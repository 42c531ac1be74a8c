#!/bin/sh
# Callers copy the README's example, so this checks it just as it's written there.
set -e
mkdir -p tmp/readme
example=tmp/readme/main.stet
sed -n '/^```stet$/,/^```$/p' README.md | sed '/^```/d; s|team/shadowsync|../../shadowsync|' > $example
test "$(stet run $example)" = "Plan: 1 like"

cat >> $example <<'END'

test "a peer can't make the hub's diff for another peer overflow" {
  before = Note { likes: 1 }
  var after = copy before
  for more in [-1, Int.min_value()] { _ = patch(edit after, :like(more)) }
  var shadow = copy before
  expect Differ.new(diff, patch).apply(edit shadow, diff(before, after)).is_empty()
  expect shadow == after
}
END
stet test $example
