// A resync's `unsent` is the net change, however many runs it spans.

import shadowsync { Differ, Resync }
import ./ends { Client, Server }
import ./trips { trips }

type Shopping = Map<Text, Int>

// It only fits if the item's count is as its editor saw it.
data Recount { item: Text, before: Int?, after: Int? }

fn recounts(before: Shopping, after: Shopping) -> List<Recount> {
  Set.of(before.keys() + after.keys())
    .keys()
    .sorted()
    .map(item => Recount { item, before: before.get(item), after: after.get(item) })
    .filter(change => change.before != change.after)
}

fn recount(edit list: Shopping, change: Recount) -> Bool {
  if list.get(change.item) != change.before { return false }
  match change.after {
    some(count) => list[change.item] = count
    none => _ = list.swap_remove(change.item)
  }

  true
}

fn differ() -> Differ<Shopping, Recount> { Differ.new(recounts, recount) }

type Shop = Server<Shopping, Recount>
type Phone = Client<Shopping, Recount>

// Makes enough round trips to come level, and returns any resyncs.
fn catch_up(edit phone: Phone, edit shop: Shop) -> List<Resync<Shopping, Recount>> {
  trips(4, edit phone, edit shop).resyncs
}

fn joined_phone(name: Str, edit shop: Shop) -> Phone {
  var phone = Client(name, differ(), Shopping())
  _ = catch_up(edit phone, edit shop)
  phone
}

// Returns a list with 6 eggs and a tea, and Ann, who has gone back to a save from before her tea.
fn after_backup() -> (Shop, Phone) {
  var shop = Shop.new(differ(), Map.of_pairs([("eggs", 6)]))
  var ann = joined_phone("ann", edit shop)
  backup = ann.save()
  ann.value["tea"] = 1
  _ = catch_up(edit ann, edit shop)
  ann.restore(backup)
  (shop, ann)
}

test "a change that's undone after a restart doesn't overrule another peer's" {
  var (shop, ann) = after_backup()
  var bo = joined_phone("bo", edit shop)
  _ = ann.value.swap_remove("eggs")
  ann.restart()
  ann.value["eggs"] = 6
  _ = bo.value.swap_remove("eggs")
  _ = catch_up(edit bo, edit shop)
  expect catch_up(edit ann, edit shop) is [resync]
    and resync.unsent.is_empty()
    and resync.unconfirmed.is_empty()
  _ = catch_up(edit bo, edit shop)
  expect [shop.value, ann.value, bo.value].all(list => list == Map.of_pairs([("tea", 1)]))
}

test "a jam in each of 200 runs is one unsent edit" {
  var (shop, ann) = after_backup()
  for _ in 0..200 {
    ann.value.increment("jam")
    ann.restart()
  }

  expect catch_up(edit ann, edit shop) is [resync]
    and resync.unsent == [Recount { item: "jam", before: none, after: 200 }]
    and resync.unconfirmed.is_empty()
}

type Item = eggs | jam | milk
type Count = Int where 0 <= it <= 2

// What Ann sets each item to in one run. With 0, she crosses it off.
type Recounts = List<(Item, Count)>

fn make_changes(edit list: Shopping, run: Recounts) {
  for (item, count) in run {
    if count == 0 { _ = list.swap_remove(item.name) } else { list[item.name] = count }
  }
}

test "after going back to a backup, restarts make no difference to what's handed back" (
  before_backup: (Recounts, Recounts),
  runs: List<Recounts>,
  last: Recounts,
) {
  var (shop, ann) = after_backup()
  _ = catch_up(edit ann, edit shop)
  level = copy ann.value
  make_changes(edit ann.value, before_backup.0)
  ann.restart()
  halfway = copy ann.value
  make_changes(edit ann.value, before_backup.1)
  backup = ann.save()
  ann.value["bun"] = 1
  _ = catch_up(edit ann, edit shop)

  ann.restore(backup)
  for run in runs {
    make_changes(edit ann.value, run)
    ann.restart()
  }

  make_changes(edit ann.value, last)
  [resync] = catch_up(edit ann, edit shop) else panic("an older save costs one resync")
  expect resync.unsent == recounts(backup.working, resync.replaced)
  expect resync.unconfirmed == recounts(level, halfway) + recounts(halfway, backup.working)
}
