// An app's upgrades have to reach everything of its own in a save, and each value just once.

import shadowsync { Differ, Hub, HubSave }
import ./shop { Change, InCents, InDollars, Medium, Stock, cents, dollars, tea_for_3 }

type ShopSave<Item: Owned + Copy> = HubSave<Text, Stock<Item>, Change<Item>>

fn saved_alone<Item: Owned + Copy>(
  differ: Differ<Stock<Item>, Change<Item>>,
  stock: Stock<Item>,
) -> ShopSave<Item> {
  Hub<Text, Stock<Item>, Change<Item>>.new(differ).save(stock)
}

test "tea that was saved at 3 dollars is restored at 300 cents" {
  medium = each(Medium.all)
  file = medium.write(saved_alone(dollars(), tea_for_3()))
  (_, stock) = Hub.restore(cents(), try medium.read<ShopSave<InCents>>(file))
  expect stock.items == [InCents { name: "tea", price: 300 }]
}
