// Times a round trip with one edit to a Map of 100,000 keys. The default checksum should make that
// take at most about twice as long as a plain hash of the JSON does. Timings vary too much for the
// gate, so run this by hand: `stet build slow/main.stet -o tmp/slow && tmp/slow`.
//
// It also times asking a hub about 200 idle peers, which should take no longer than a diff for
// each.

import json { Json }
import shadowsync { Differ, Hub, Peer }
import xxh

fn diff<K: Key + Owned + Copy>(before: Map<K, Int>, after: Map<K, Int>) -> List<(K, Int)> {
  var edits = List<(K, Int)>()
  for key, count in after {
    if before.get(key) != count { edits.push((key, count)) }
  }

  edits
}

fn patch<K: Key + Owned + Copy>(edit counts: Map<K, Int>, change: (K, Int)) -> Bool {
  counts[change.0] = change.1
  true
}

fn plain_hash<T: Json>(value: T) -> u32 { xxh.xxh32(json.encode(value)) }

fn best_time<K: Key + Owned + Copy>(differ: Differ<Map<K, Int>, (K, Int)>, keys: [K]) -> Duration {
  var theirs = Map<K, Int>(), hub = Hub<Text, Map<K, Int>, (K, Int)>.new(differ)
  var mine = Map<K, Int>(), peer = Peer.new(differ, mine)
  for count, key in keys { theirs[key] = count }

  // The first round trip only brings the snapshot.
  var best = 1h
  for trip in 0..40 {
    if trip > 0 { _ = differ.apply(edit mine, [(keys[0], trip)]) }
    start = Clock.monotonic()
    _ = hub.receive("ann", edit theirs, peer.send(mine))
    _ = peer.receive(edit mine, hub.send("ann", theirs) else panic("the hub has heard from Ann"))
    if trip > 0 { best = min(best, Clock.monotonic() - start) }
    if mine != theirs { panic("the copies differ") }
  }

  best
}

fn compare<K: Key + Owned + Copy + Json>(label: Str, keys: [K]) {
  differ = Differ<Map<K, Int>, (K, Int)>.new(diff, patch)
  plain = best_time(Differ { ..differ, checksum: plain_hash }, keys)
  Console.print("{label}: {best_time(differ, keys)}, against {plain} with a plain hash")
}

fn time_asking(key_count: Size) {
  differ = Differ<Map<Text, Int>, (Text, Int)>.new(diff, patch)
  var theirs = Map<Text, Int>(), hub = Hub<Int, Map<Text, Int>, (Text, Int)>.new(differ)
  for n in 0..key_count { theirs["key {n}"] = n }
  for name in 0..200 {
    var mine = Map<Text, Int>(), peer = Peer.new(differ, mine)
    while peer.needs_to_send(mine) {
      _ = hub.receive(name, edit theirs, peer.send(mine))
      _ = peer.receive(edit mine, hub.send(name, theirs) else panic("the hub has heard from it"))
    }
  }

  shadows = List.filled(200, theirs)
  start = Clock.monotonic()
  if shadows.any(shadow => not diff(shadow, theirs).is_empty()) { panic("the copies differ") }
  diffed = Clock.monotonic()
  if hub.peers().any(name => hub.needs_to_send(name, theirs)) { panic("a peer isn't idle") }
  asked = Clock.monotonic()
  Console.print(
    "Asking, {key_count} keys: {asked - diffed}, against {diffed - start} for the diffs"
  )
}

fn main() {
  compare<Text>("Text keys", List.filled_by(100_000, n => "key {n}"))
  compare<Int>("Int keys", List.filled_by(100_000, n => n))
  for key_count in [10_000, 100_000] { time_asking(key_count) }
}
