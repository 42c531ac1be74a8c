// Two releases of a shop's app. The first keeps its prices in dollars, and the second in cents.

import bytes { Bytes }
import json { Json }
import shadowsync { Differ }

pub data InDollars is Json, Bytes { name: Text, price: u32 }

pub data InCents { name: Text, price: Int }

pub InCents is Json, Bytes {
  version = 2
  fn upgrade(take old: InDollars) -> InCents {
    InCents { name: old.name, price: Int(old.price) * 100 }
  }
}

pub data Stock<Item: Owned + Copy> { items: List<Item> = [] }
pub Stock<Item: Json> is Json
pub Stock<Item: Bytes<For>> is Bytes

// Adding always fits, so an item that was added twice would show.
pub type Change<Item: Owned + Copy> = add(Item) | remove(Item)
pub Change<Item: Json> is Json
pub Change<Item: Bytes<For>> is Bytes

fn diff<Item: Owned + Copy + Equal>(before: Stock<Item>, after: Stock<Item>) -> List<Change<Item>> {
  var gone = copy before.items, changes = List<Change<Item>>()
  for item in after.items {
    if gone.find(item) is some(at) { _ = gone.remove(at) } else { changes.push(:add(item)) }
  }

  for item in gone { changes.push(:remove(item)) }
  changes
}

fn patch<Item: Owned + Copy + Equal>(edit stock: Stock<Item>, change: Change<Item>) -> Bool {
  match change {
    :add(item) => stock.items.push(item)
    :remove(item) => _ = stock.items.remove(stock.items.find(item) else return false)
  }

  true
}

pub fn dollars() -> Differ<Stock<InDollars>, Change<InDollars>> { Differ.new(diff, patch) }

pub fn cents() -> Differ<Stock<InCents>, Change<InCents>> { Differ.new(diff, patch, revision: 1) }

pub fn tea_for_3() -> Stock<InDollars> { Stock { items: [InDollars { name: "tea", price: 3 }] } }
