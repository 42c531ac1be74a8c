#!/bin/sh
# Nothing that holds a Peer or a Hub can be copied, and everything else in the package can. Each
# way of copying is tried on both kinds, so that a refusal can't be due to a mistake in the app.
set -e
mkdir -p tmp/copies
app=tmp/copies/main.stet

# Says whether an app compiles, given the type that it holds and the rest of its code.
compiles() {
  cat > $app <<END
import ../../shadowsync as sync

pub type Held = sync.$1
pub data Record { held: Held }
pub type Variant = empty | full(Held)
$2
END
  stet check $app > tmp/copies/output 2>&1
}

copies=$(cat <<'END'
pub fn by_name(held: Held) -> Held { copy held }
pub fn by_storing(held: Held) -> Record { Record { held } }
pub fn by_using_twice(take held: Held) -> (Held, Held) { (held, held) }
pub fn by_putting_back(edit held: Held, take next: Held) { saved = held; held = next; held = saved }
pub fn by_thawing(held: Frozen<Held>) -> Held { held.into_owned() }
pub fn in_a_record(record: Record) -> Record { record }
pub fn in_a_variant(variant: Variant) -> Variant { variant }
pub fn in_an_optional(optional: Held?) -> Held? { optional }
pub fn in_a_tuple(tuple: (Int, Held)) -> (Int, Held) { tuple }
pub fn in_a_list(list: List<Record>) -> List<Record> { list }
pub fn in_a_map(map: Map<Text, Held>) -> List<Held> { map.values() }
END
)

moves=$(cat <<'END'
pub fn store(take held: Held) -> Record { Record { held } }
pub fn borrow(record: Record) -> read Held { record.held }
pub fn swap_out(edit record: Record, take held: Held) -> Held { replace(edit record.held, held) }
pub fn insert(edit map: Map<Text, Held>, take held: Held) { map["ann"] = held }
pub fn remove(edit map: Map<Text, Held>) -> Held? { map.swap_remove("ann") }
END
)

status=0
complain() {
  echo "$1"
  status=1
}

for type in 'Differ<Int, Int>' 'ToHub<Int>' 'ToPeer<Int, Int>' 'Report<Int>' 'Resync<Int, Int>' \
    'HubOutcome<Int>' 'PeerOutcome<Int, Int>' 'PeerSave<Int, Int>' 'HubSave<Text, Int, Int>'; do
  compiles "$type" "$copies" || complain "$type can't be copied: $(cat tmp/copies/output)"
done

for type in 'Peer<Int, Int>' 'Hub<Text, Int, Int>'; do
  compiles "$type" "$moves" || complain "$type can't be moved: $(cat tmp/copies/output)"
  while read -r copy; do
    if compiles "$type" "$copy"; then complain "$type can be copied: $copy"; fi
  done <<END
$copies
END
done
exit $status
