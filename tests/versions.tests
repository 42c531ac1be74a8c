// An app's upgrades have to reach everything of its own in a save, and each value just once.

import bytes { Anywhere, Bytes }
import json { Json }
import shadowsync { Differ, Hub, HubSave, PeerSave }
import ./board { Board }
import ./ends { new_client, new_server }
import ./shop { Change, InCents, InDollars, Stock, cents, dollars, tea_for_3 }
import ./transport { Medium }

type ShopSave<Item: Owned + Copy> = HubSave<Text, Stock<Item>, Change<Item>>

fn saved_alone<Item: Owned + Copy>(
  differ: Differ<Stock<Item>, Change<Item>>,
  stock: Stock<Item>,
) -> ShopSave<Item> {
  Hub<Text, Stock<Item>, Change<Item>>.new(differ).save(stock)
}

test "tea that was saved at 3 dollars is restored at 300 cents" {
  medium = each(Medium.all)
  file = medium.write(saved_alone(dollars(), tea_for_3()))
  later = Differ { ..cents(), revision: each(0, 1) }
  (_, stock) = Hub.restore(later, try medium.read<ShopSave<InCents>>(file))
  expect stock.items == [InCents { name: "tea", price: 300 }]
}

// The peers are named by items, so that all three of the app's types have prices.
type AtHub<Item: Key + Owned + Copy> = HubSave<Item, Stock<Item>, Change<Item>>
type AtPeer<Item: Owned + Copy> = PeerSave<Stock<Item>, Change<Item>>

// Two ways for an app to keep a save in a record of its own.
data Marked<Held: Owned> { held: Held }
Marked<Held: Json> is Json { is_saved = true }
Marked<Held: Bytes<For>> is Bytes { is_saved = true }

data Unmarked<Held: Owned> { held: Held }
Unmarked<Held: Json> is Json
Unmarked<Held: Bytes<For>> is Bytes

fn prices_in<T: Json>(value: T) -> List<Int> {
  json.encode(value).split_text(`"price":`).list()[1..].map(rest => {
    rest.cut('}').0.to_int() else panic("a price is the last thing in its item")
  })
}

// Returns the prices that a release finds in a file, if it can read it.
fn prices_read<T: Owned + Json + Bytes<Anywhere>>(medium: Medium, file: [u8]) -> List<Int>? {
  prices_in(try medium.read<T>(file))
}

fn expect_upgraded<Old: Copy + Owned + Json + Bytes<Anywhere>, New: Owned + Json + Bytes<Anywhere>>(
  save: Old,
  medium: Medium,
) {
  right = prices_in(save).map(price => price * 100)
  expect prices_read<New>(medium, medium.write(save)) == right
  expect prices_read<List<New>>(medium, medium.write([save].list())) == right
  expect prices_read<Marked<New>>(medium, medium.write(Marked { held: save })) == right
}

test "an upgrade reaches every price in a hub's save" (save: AtHub<InDollars>, medium: Medium) {
  expect_upgraded<AtHub<InDollars>, AtHub<InCents>>(save, medium)
}

test "an upgrade reaches every price in a peer's save" (save: AtPeer<InDollars>, medium: Medium) {
  expect_upgraded<AtPeer<InDollars>, AtPeer<InCents>>(save, medium)
}

fn expect_unchanged<Save: Owned + Copy + Equal + Json + Bytes<Anywhere>>(
  save: Save,
  medium: Medium,
) {
  expect medium.read<Save>(medium.write(save)) == save
  expect medium.read<Marked<Save>>(medium.write(Marked { held: save }))?.held == save
  unmarked = medium.write(Unmarked { held: save })
  expect medium.read<Unmarked<Save>>(unmarked)?.held == save

  // Stet wrote that one without versions, so it would look as if it were in dollars.
  expect medium.read<Marked<Save>>(unmarked) is none
}

test "no price in a hub's save is upgraded twice" (save: AtHub<InCents>, medium: Medium) {
  expect_unchanged(save, medium)
}

test "no price in a peer's save is upgraded twice" (save: AtPeer<InCents>, medium: Medium) {
  expect_unchanged(save, medium)
}

test "a save that was written without versions keeps its revision" {
  medium = each(Medium.all)
  var server = new_server(), ann = new_client("ann")
  server.upgrade()
  ann.upgrade()
  at_hub = medium.write(Unmarked { held: server.save() })
  at_peer = medium.write(Unmarked { held: ann.save() })
  expect medium.read<Marked<HubSave<Text, Board, board.Change>>>(at_hub)?.held == server.save()
  expect medium.read<Marked<PeerSave<Board, board.Change>>>(at_peer)?.held == ann.save()
}
