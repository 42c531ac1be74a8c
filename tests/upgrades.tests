// Ends carry on from their saves after the app's types have changed.

import bytes { Bytes }
import json { Json }
import shadowsync { Differ }
import ./board { Board, Change, diff, differ, higher_checksum, patch }
import ./random_network { Apps, Deed, Network }
import ./releases { Rollout, peers }
import ./shop { InCents, InDollars, Stock, cents, dollars, tea_for_3 }
import ./transport { Medium }

// A Board in the next release.
data Pinned is Json, Bytes {
  title: Text = "",
  tallies: Map<Text, Int> = Map(),
  pinned: Bool = false,
}

fn Pinned.board(self) -> Board { Board { title: @title, tallies: @tallies } }

fn pinned_diff(before: Pinned, after: Pinned) -> List<Change> {
  diff(before.board(), after.board())
}

fn pinned_patch(edit pinned: Pinned, change: Change) -> Bool {
  var board = pinned.board()
  fits = patch(edit board, change)
  pinned = Pinned { ..pinned, title: board.title, tallies: board.tallies }
  fits
}

fn pinned_differ() -> Differ<Pinned, Change> { Differ.new(pinned_diff, pinned_patch, revision: 1) }

test "a new field costs nobody an edit, whichever end gets it first" {
  var rollout = Rollout(differ(), pinned_differ(), Board { title: "Plan" }, each(Medium.all))
  rollout.earlier.edit_at("ann", :add("tea", 1))
  var waiting: List<Text> = ["hub", "ann", "bo"]
  for at in [each(0..3), each(0..2), 0] {
    rollout.upgrade(waiting.remove(at))
    rollout.rounds(5)
  }

  right = Pinned { title: "Plan", tallies: Map.of_pairs([("tea", 1)]) }
  rollout.expect_everywhere(value => value == right)
}

test "a save whose checksums are wrong is refused, unless its revision is an earlier one" {
  revision: u32 = each(0, 1, 2)
  saver = Differ { ..differ(), revision: 1 }
  var rollout =
    Rollout(saver, Differ { ..saver, checksum: higher_checksum, revision }, Board {}, :json)
  name = each("hub", "ann")
  if revision == 2 {
    rollout.upgrade(name)
  } else {
    expect rollout.upgrade(name) fails :wrong_checksum
  }
}

test "a save of a later revision is refused, even if its checksums are right" {
  var rollout = Rollout(Differ { ..differ(), revision: 1 }, differ(), Board {}, :json)
  expect rollout.upgrade(each("hub", "ann")) fails :wrong_checksum
}

test "an upgraded peer is still told that its edit in flight was rejected" {
  var rollout = Rollout(differ(), pinned_differ(), Board { title: "Plan" }, :json)
  rollout.earlier.edit_at("hub", :retitle("Plan", "Theirs"))
  rollout.earlier.edit_at("ann", :retitle("Plan", "Mine"))
  rollout.take_request("ann", rollout.request("ann"))
  _ = rollout.answer("ann")  // This is lost.
  for name in ["hub", "ann"] { rollout.upgrade(name) }
  rollout.rounds(5)
  expect rollout.later.troubles == [:retitle("Plan", "Mine")]
  expect rollout.later.value_at("ann") == Pinned { title: "Theirs" }
}

fn item_count<Item: Owned + Copy>(stock: Stock<Item>) -> u32 { u32.wrap(stock.items.size) }

type Checksum = default | item_count

type Shops = Rollout<Stock<InDollars>, shop.Change<InDollars>, Stock<InCents>, shop.Change<InCents>>

fn shops(checksum: Checksum, medium: Medium) -> Shops {
  var earlier = dollars(), later = cents()
  if checksum == :item_count {
    earlier.checksum = item_count
    later.checksum = item_count
  }

  Rollout(earlier, later, tea_for_3(), medium)
}

type Fate = unsent | lost | merged

test "jam that was added at 2 dollars arrives once, at 200 cents" {
  var rollout = shops(each(Checksum.all), each(Medium.all))
  rollout.earlier.edit_at("ann", :add(InDollars { name: "jam", price: 2 }))
  match each(Fate.all) {
    :unsent => {}
    :lost => _ = rollout.request("ann")
    :merged => {
      rollout.take_request("ann", rollout.request("ann"))
      _ = rollout.answer("ann")
    }
  }

  for name in ["hub", "ann", "bo"] { rollout.upgrade(name) }
  rollout.rounds(5)
  right = [InCents { name: "tea", price: 300 }, InCents { name: "jam", price: 200 }]
  rollout.expect_everywhere(stock => stock.items == right)
}

// Shops whose users add items, and the stock that they should all end with.
type World { rollout: Shops, right: List<InCents> = [InCents { name: "tea", price: 300 }] }

type Reopening = upgrade | restart

World is Apps {
  Request = Text
  Answer = Text
  Event = Reopening

  // Adds an item that costs as many dollars as its name says.
  fn perform(edit self, deed: Deed, who: Size) {
    end: Text = if deed is :edit_hub | :retitle_hub { "hub" } else { peers[who] }
    price = u32(@right.size)
    item = InCents { name: "{price}", price: Int(price) * 100 }
    if @rollout.earlier.has(end) {
      @rollout.earlier.edit_at(end, :add(InDollars { name: item.name, price }))
    } else {
      @rollout.later.edit_at(end, :add(item))
    }

    @right.push(item)
  }

  fn undergo(edit self, reopening: Reopening, who: Size, edit network: Network<World>) {
    end: Text = if network.rng.below(3) == 0 { "hub" } else { peers[who] }
    match reopening {
      :upgrade => @rollout.upgrade(end)
      :restart => @rollout.restart(end)
    }
  }

  fn peer_sends(edit self, who: Size) -> Text? { @rollout.request(peers[who]) }
  fn hub_sends(edit self, who: Size) -> Text? { @rollout.answer(peers[who]) }
  fn hub_receives(edit self, who: Size, text: Text) { @rollout.take_request(peers[who], text) }
  fn peer_receives(edit self, who: Size, text: Text) { @rollout.take_answer(peers[who], text) }

  fn expect_sound(self) {
    expect @rollout.earlier.troubles.is_empty() and @rollout.later.troubles.is_empty()
  }
}

// Any message may be lost, repeated or late, even from before an upgrade.
test "whenever each end upgrades, every item arrives once, at its right price" (
  seed: u32,
  checksum: Checksum,
  medium: Medium,
) {
  var world = World { rollout: shops(checksum, medium) }
  var network = Network<World>.new(seed, peers.size)
  network.wander(edit world, 130, [:upgrade, :restart, :restart], event_rate: 0.1, trip_rate: 0.25)
  for end in peers + ["hub"] {
    if world.rollout.earlier.has(end) { world.rollout.upgrade(end) }
  }

  network.rounds(edit world, 8)
  right = world.right.sorted_by(item => item.name)
  world.rollout.expect_everywhere(stock => stock.items.sorted_by(item => item.name) == right)
}
