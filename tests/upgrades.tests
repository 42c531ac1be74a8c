// Ends carry on from their saves after the app's types have changed.

import bytes { Bytes }
import json { Json }
import random
import shadowsync { Differ }
import ./board { Board, Change, diff, differ, higher_checksum, patch }
import ./releases { World, peers }
import ./shop { InCents, InDollars, Stock, cents, dollars, tea_for_3 }
import ./transport { Medium }

// A Board in the next release.
data Pinned is Json, Bytes {
  title: Text = "",
  tallies: Map<Text, Int> = Map(),
  pinned: Bool = false,
}

fn Pinned.board(self) -> Board { Board { title: @title, tallies: @tallies } }

fn pinned_diff(before: Pinned, after: Pinned) -> List<Change> {
  diff(before.board(), after.board())
}

fn pinned_patch(edit pinned: Pinned, change: Change) -> Bool {
  var board = pinned.board()
  fits = patch(edit board, change)
  pinned = Pinned { ..pinned, title: board.title, tallies: board.tallies }
  fits
}

fn pinned_differ() -> Differ<Pinned, Change> { Differ.new(pinned_diff, pinned_patch, revision: 1) }

test "a new field costs nobody an edit, whichever end gets it first" {
  var world = World(differ(), pinned_differ(), Board { title: "Plan" }, each(Medium.all))
  world.earlier.edit_at("ann", :add("tea", 1))
  var waiting: List<Text> = ["hub", "ann", "bo"]
  for at in [each(0..3), each(0..2), 0] {
    world.upgrade(waiting.remove(at))
    world.rounds(5)
  }

  right = Pinned { title: "Plan", tallies: Map.of_pairs([("tea", 1)]) }
  world.expect_everywhere(value => value == right)
}

test "a save whose checksums are wrong is refused, unless its revision is an earlier one" {
  revision: u32 = each(0, 1, 2)
  saver = Differ { ..differ(), revision: 1 }
  var world = World(saver, Differ { ..saver, checksum: higher_checksum, revision }, Board {}, :json)
  name = each("hub", "ann")
  if revision == 2 { world.upgrade(name) } else { expect world.upgrade(name) fails :wrong_checksum }
}

test "a save of a later revision is refused, even if its checksums are right" {
  var world = World(Differ { ..differ(), revision: 1 }, differ(), Board {}, :json)
  expect world.upgrade(each("hub", "ann")) fails :wrong_checksum
}

test "an upgraded peer is still told that its edit in flight was rejected" {
  var world = World(differ(), pinned_differ(), Board { title: "Plan" }, :json)
  world.earlier.edit_at("hub", :retitle("Plan", "Theirs"))
  world.earlier.edit_at("ann", :retitle("Plan", "Mine"))
  world.take_request("ann", world.request("ann"))
  _ = world.answer("ann")  // This is lost.
  for name in ["hub", "ann"] { world.upgrade(name) }
  world.rounds(5)
  expect world.later.troubles == [:retitle("Plan", "Mine")]
  expect world.later.value_at("ann") == Pinned { title: "Theirs" }
}

fn item_count<Item: Owned + Copy>(stock: Stock<Item>) -> u32 { u32.wrap(stock.items.size) }

type Checksum = default | item_count

type Shops = World<Stock<InDollars>, shop.Change<InDollars>, Stock<InCents>, shop.Change<InCents>>

fn shops(checksum: Checksum, medium: Medium) -> Shops {
  var earlier = dollars(), later = cents()
  if checksum == :item_count {
    earlier.checksum = item_count
    later.checksum = item_count
  }

  World(earlier, later, tea_for_3(), medium)
}

type Fate = unsent | lost | merged

test "jam that was added at 2 dollars arrives once, at 200 cents" {
  var world = shops(each(Checksum.all), each(Medium.all))
  world.earlier.edit_at("ann", :add(InDollars { name: "jam", price: 2 }))
  match each(Fate.all) {
    :unsent => {}
    :lost => _ = world.request("ann")
    :merged => {
      world.take_request("ann", world.request("ann"))
      _ = world.answer("ann")
    }
  }

  for name in ["hub", "ann", "bo"] { world.upgrade(name) }
  world.rounds(5)
  right = [InCents { name: "tea", price: 300 }, InCents { name: "jam", price: 200 }]
  world.expect_everywhere(stock => stock.items == right)
}

// Adds an item that costs as many dollars as its name says.
fn add_item(edit world: Shops, name: Str, price: u32) {
  if world.earlier.has(name) {
    world.earlier.edit_at(name, :add(InDollars { name: "{price}", price }))
  } else {
    world.later.edit_at(name, :add(InCents { name: "{price}", price: Int(price) * 100 }))
  }
}

test "whenever each end upgrades, every item arrives once, at its right price" (
  seed: u32,
  checksum: Checksum,
  medium: Medium,
) {
  var rng = random.new(seed), world = shops(checksum, medium)
  var right: List<InCents> = [InCents { name: "tea", price: 300 }]

  // Any message may be lost, repeated or late, even from before an upgrade.
  var to_hub = List<(Text, Text)>(), to_peers = List<(Text, Text)>()
  ends = peers + ["hub"]
  for step in 1..=100 {
    end = ends[rng.below(ends.size)]
    peer = peers[rng.below(peers.size)]
    match rng.below(24) {
      0 => world.upgrade(end)
      1..=2 => world.restart(end)
      3..=6 => {
        add_item(edit world, end, u32(step))
        right.push(InCents { name: "{step}", price: step * 100 })
      }
      7..=12 => {
        text = world.request(peer)
        if rng.chance(0.7) { world.take_request(peer, text) }
        to_hub.push((peer, text))
      }
      13..=18 => if world.answer(peer) is some(text) {
        if rng.chance(0.7) { world.take_answer(peer, text) }
        to_peers.push((peer, text))
      }
      19..=20 => if rng.choice(to_hub) is some((name, text)) { world.take_request(name, text) }
      21..=22 => if rng.choice(to_peers) is some((name, text)) { world.take_answer(name, text) }
      else => world.rounds(2)
    }
  }

  for end in ends {
    if world.earlier.has(end) { world.upgrade(end) }
  }

  world.rounds(8)
  right.sort_by(item => item.name)
  world.expect_everywhere(stock => stock.items.sorted_by(item => item.name) == right)
}
