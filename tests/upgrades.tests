// Ends carry on from their saves after the app's types have changed.

import bytes { Bytes }
import json { Json }
import shadowsync { Differ }
import ./board { Board, Change, diff, differ, patch }
import ./releases { World }
import ./shop { InCents, InDollars, Medium, Stock, cents, dollars, tea_for_3 }

// A Board in the next release.
data Pinned is Json, Bytes {
  title: Text = "",
  tallies: Map<Text, Int> = Map(),
  pinned: Bool = false,
}

fn Pinned.board(self) -> Board { Board { title: @title, tallies: @tallies } }

fn pinned_diff(before: Pinned, after: Pinned) -> List<Change> {
  diff(before.board(), after.board())
}

fn pinned_patch(edit pinned: Pinned, change: Change) -> Bool {
  var board = pinned.board()
  fits = patch(edit board, change)
  pinned = Pinned { ..pinned, title: board.title, tallies: board.tallies }
  fits
}

fn pinned_differ() -> Differ<Pinned, Change> { Differ.new(pinned_diff, pinned_patch) }

test "a new field costs nobody an edit, whichever end gets it first" {
  var world = World(differ(), pinned_differ(), Board { title: "Plan" }, each(Medium.all))
  world.earlier.edit_at("ann", :add("tea", 1))
  var waiting: List<Text> = ["hub", "ann", "bo"]
  for at in [each(0..3), each(0..2), 0] {
    world.upgrade(waiting.remove(at))
    world.rounds(5)
  }

  right = Pinned { title: "Plan", tallies: Map.of_pairs([("tea", 1)]) }
  world.expect_everywhere(value => value == right)
}

fn item_count<Item: Owned + Copy>(stock: Stock<Item>) -> u32 { u32.wrap(stock.items.size) }

type Checksum = default | item_count

type Shops = World<Stock<InDollars>, shop.Change<InDollars>, Stock<InCents>, shop.Change<InCents>>

fn shops(checksum: Checksum, medium: Medium) -> Shops {
  var earlier = dollars(), later = cents()
  if checksum == :item_count {
    earlier.checksum = item_count
    later.checksum = item_count
  }

  World(earlier, later, tea_for_3(), medium)
}

type Fate = unsent | lost | merged

test "jam that was added at 2 dollars arrives once, at 200 cents" {
  var world = shops(each(Checksum.all), each(Medium.all))
  world.earlier.edit_at("ann", :add(InDollars { name: "jam", price: 2 }))
  match each(Fate.all) {
    :unsent => {}
    :lost => _ = world.request("ann")
    :merged => {
      world.take_request("ann", world.request("ann"))
      _ = world.answer("ann")
    }
  }

  for name in ["hub", "ann", "bo"] { world.upgrade(name) }
  world.rounds(5)
  right = [InCents { name: "tea", price: 300 }, InCents { name: "jam", price: 200 }]
  world.expect_everywhere(stock => stock.items == right)
}
