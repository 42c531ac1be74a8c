// The default checksum ignores the order of a Map or a Set, wherever it is, and nothing else.

import format { Flat }
import json { Json }
import random
import shadowsync { Differ }

fn no_diff<T>(_before: T, _after: T) -> List<Int> { [] }
fn no_patch<T>(edit _value: T, _change: Int) -> Bool { false }

pub fn checksum<T: Json + Owned + Copy>(value: T) -> u32 {
  Differ<T, Int>.new(no_diff, no_patch).checksum(value)
}

fn in_map<T: Owned>(take value: T) -> Map<Text, T> {
  var map = Map<Text, T>()
  map["key"] = value
  map
}

test "a Map's order doesn't count, but its values and a list's order do" {
  tea_first: Map<Text, Int> = Map.of_pairs([("tea", 2), ("jam", 1)])
  jam_first: Map<Text, Int> = Map.of_pairs([("jam", 1), ("tea", 2)])
  expect checksum(tea_first) == checksum(jam_first)
  expect checksum(List.filled(1, tea_first)) == checksum(List.filled(1, jam_first))
  expect checksum(in_map(tea_first)) == checksum(in_map(jam_first))
  expect checksum(tea_first) != checksum<Map<Text, Int>>(Map.of_pairs([("tea", 1), ("jam", 2)]))
  expect checksum<List<Text>>(["tea", "jam"]) != checksum<List<Text>>(["jam", "tea"])
}

// These are the ways in which JSON can write one value inside another.
data Record<T> { before: Text = `]}\",`, held: T, after: Int = 0 }
Record<T: Json> is Json { held as "a \"held\" one" }

type Named<T> = empty | one(T) | two(Int, T)
Named<T: Json> is Json

// Both cases have the same member, so only the tag tells what it is.
type Tagged<T> = decoy(Record<Set<Int>>) | real(Record<T>) | other(json.Unknown)
Tagged<T: Json> is Json { tag = :member("kind") }

type TaggedTwice<T> = empty | inner(Tagged<T>)
TaggedTwice<T: Json> is Json { tag = :member("outer") }

type Untagged<T> = number(Int) | list(List<T>) | object(Record<T>)
Untagged<T: Json> is Json { tag = :untagged }

data Flattened<T> { own: T, part: Flat<Tagged<T>> }
Flattened<T: Json> is Json

data Open<T> { id: Int = 0, rest: Flat<Map<Text, T>> }
Open<T: Json> is Json

type Sole<T> = empty | sole(Record<T>)
Sole<T: Json> is Json { tag = :member("sole") }

data More<T> { more: T }
type Extra<T> = empty | extra(More<T>)
Extra<T: Json> is Json { tag = :member("extra") }

data FlattenedTwice<T> { first: Flat<Extra<T>>, second: Flat<Sole<T>>, own: T }
FlattenedTwice<T: Json> is Json

type Hidden<T: Owned + Copy> { held: T }

Hidden<T: Owned + Copy> is StandIn {
  fn stand_in(self) -> T { @held }
  fn from_stand_in(take held: T) -> Hidden<T>? { Hidden { held } }
}

// Returns the checksums of a value in each of those places.
fn checksums<T: Json + Owned + Copy>(held: T) -> List<u32> {
  record = Record { held }
  unknown = json.try_decode<Tagged<T>>(`{"kind":"new"}`) else panic("an Unknown takes any case")
  [
    checksum(held),
    checksum(List.filled(3, held)),
    checksum([held, held]),
    checksum((1, held, true)),
    checksum(in_map(held)),
    checksum(Map.of_pairs([(1, held)])),
    checksum(record),
    checksum(Record<T?> { held }),
    checksum(Record { held: Box.of(held) }),
    checksum(Record { held: Frozen.of(held) }),
    checksum(Record { held: json.AsText(record) }),
    checksum(Named.one(held)),
    checksum(Named.two(1, held)),
    checksum(Tagged.real(record)),
    checksum(TaggedTwice.inner(:real(record))),
    checksum(Untagged.list([held])),
    checksum(Untagged.object(record)),
    checksum(Flattened { own: held, part: Flat(Tagged.real(record)) }),
    checksum(Flattened { own: held, part: Flat(unknown) }),
    checksum(Open { rest: Flat(in_map(held)) }),
    checksum(FlattenedTwice {
      first: Flat(Extra.extra(More { more: held })),
      second: Flat(Sole.sole(record)),
      own: held,
    }),
    checksum(Hidden { held }),
  ]
}

// Expects two values to have the same checksum in every place if they're equal, and else in none.
fn compare<T: Json + Owned + Copy + Equal>(left: T, right: T) {
  others = checksums(right)
  for place, sum in checksums(left) {
    expect (place, sum == others[place]) == (place, left == right)
  }
}

data Point is Json { x: Int, y: Text }

// JSON writes a Map as an object if its keys are text, and otherwise just like a list of pairs.
fn compare_collections(left: List<(Int, Text)>, right: List<(Int, Text)>) {
  compare(left, right)
  compare(Map.of_pairs(left), Map.of_pairs(right))
  compare(Set.of(left), Set.of(right))
  compare(by_text(left), by_text(right))
  compare(by_record(left), by_record(right))
}

fn by_text(pairs: [(Int, Text)]) -> Map<Text, Int> { Map.of(pairs, ((n, text)) => (text, n)) }

fn by_record(pairs: [(Int, Text)]) -> Map<Point, Int> {
  Map.of(pairs, ((x, y)) => (Point { x, y }, 0))
}

test "only a list's order counts" (pairs: List<(Int, Text)>, seed: u32) {
  var shuffled = pairs, rng = random.new(seed)
  rng.shuffle(edit shuffled)
  compare_collections(pairs, shuffled)
}

test "it counts which key has which value" (pairs: List<(Int, Text)>, seed: u32) {
  var texts = pairs.map(pair => pair.1), rng = random.new(seed)
  rng.shuffle(edit texts)
  compare_collections(pairs, List.filled_by(pairs.size, i => (pairs[i].0, texts[i])))
}

test "every entry counts" (pairs: List<(Int, Text)>, extra: (Int, Text)) {
  compare_collections(pairs, pairs + [extra])
}

type OneOrMany = many(Set<Int>) | one(Int)
OneOrMany is Json { tag = :untagged }

test "an untagged case may be a Set" {
  expect checksum(OneOrMany.many(Set.of([1, 2]))) == checksum(OneOrMany.many(Set.of([2, 1])))
}

test "it counts which Map an entry is in" (one: Map<Int, Int>, other: Map<Int, Int>) {
  compare(Map.of_pairs([(1, one), (2, other)]), Map.of_pairs([(2, one), (1, other)]))
  compare<Map<Text, Map<Int, Int>>>(
    Map.of_pairs([("a", one), ("b", other)]),
    Map.of_pairs([("b", one), ("a", other)]),
  )
}

test "JSON of no fixed shape is compared as if its keys were sorted" (
  one: json.Sample,
  other: json.Sample,
) {
  var sorted = one.tree(), other_sorted = other.tree()
  sorted.sort()
  other_sorted.sort()
  expect checksums(one.tree()) == checksums(sorted)
  expect (checksum(one.tree()) == checksum(other.tree())) == (sorted.json() == other_sorted.json())
}

test "each character of a text counts, and none is taken for punctuation" {
  var seen = Set<u32>()
  for position in 0..40 {
    for mark in [`"`, `\`, `\"`, "]", "}", ",", " ", "é", "b"] {
      text = "a".repeat(position) + mark + "a".repeat(40 - position)
      sum = checksum((text, Set.of([1, 2])))
      expect seen.add(sum) and sum == checksum((text, Set.of([2, 1])))
    }
  }
}

fn raw(text: Str) -> json.RawJson { json.RawJson.read_json(text) else panic("that isn't JSON") }

test "a peer's JSON may be spaced out, and nested to any depth" {
  open = `{"a":[`.repeat(100_000)
  close = "]}".repeat(100_000)
  sum = checksum(raw(open + `{"tea":2,"jam":1}` + close))
  expect sum == checksum(raw(open + `{ "jam" : 1, "tea" : 2 }` + close))
  expect sum != checksum(raw(open + `{"tea":1,"jam":2}` + close))
}

test "no two ways of giving six keys six values have the same checksum" {
  var seen = Set<u32>()
  for arrangement in 0..720 {
    var left: List<Int> = [0, 1, 2, 3, 4, 5], map = Map<Int, Int>(), rest = arrangement
    for key in 0..6 {
      count = left.size
      map[key] = left.remove(rest % count)
      rest /= count
    }

    expect seen.add(checksum(map))
    expect seen.add(checksum(by_text(map.map((key, value) => (value, "{key}")))))
  }
}
