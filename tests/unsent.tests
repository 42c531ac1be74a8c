// A resync's `unsent` is the net change, however many launches it spans.

import shadowsync { Differ, Hub, Peer, PeerSave, Resync }

type Shopping = Map<Text, Int>

// It only fits if the item's count is as its editor saw it.
data Recount { item: Text, before: Int?, after: Int? }

fn recounts(before: Shopping, after: Shopping) -> List<Recount> {
  Set.of(before.keys() + after.keys())
    .keys()
    .sorted()
    .map(item => Recount { item, before: before.get(item), after: after.get(item) })
    .filter(change => change.before != change.after)
}

fn recount(edit list: Shopping, change: Recount) -> Bool {
  if list.get(change.item) != change.before { return false }
  match change.after {
    some(count) => list[change.item] = count
    none => _ = list.swap_remove(change.item)
  }

  true
}

fn differ() -> Differ<Shopping, Recount> { Differ.new(recounts, recount) }

type Shop { hub: Hub<Text, Shopping, Recount>, list: Shopping }
type Phone { name: Text, peer: Peer<Shopping, Recount>, list: Shopping = Shopping() }

fn Phone.joined(name: Str, edit shop: Shop) -> Phone {
  var phone = Phone { name, peer: Peer.new(differ(), Shopping()) }
  _ = phone.sync(edit shop)
  phone
}

fn Phone.save(self) -> PeerSave<Shopping, Recount> { @peer.save(@list) }

fn Phone.restore(edit self, save: PeerSave<Shopping, Recount>) {
  (peer, list) = Peer.restore(differ(), save)
  @peer = peer
  @list = list
}

// Makes enough round trips to come level, and returns any resyncs.
fn Phone.sync(edit self, edit shop: Shop) -> List<Resync<Shopping, Recount>> {
  var resyncs = List<Resync<Shopping, Recount>>()
  for _ in 0..4 {
    _ = shop.hub.receive(@name, edit shop.list, @peer.send(@list))
    answer = shop.hub.send(@name, shop.list) else panic("the hub has heard from this peer")
    if @peer.receive(edit @list, answer) is :resynced(resync) {
      _ = differ().apply(edit @list, resync.unsent)
      resyncs.push(resync)
    }
  }

  resyncs
}

// Returns a list with 6 eggs and a tea, and Ann, who has gone back to a save from before her tea.
fn after_backup() -> (Shop, Phone) {
  var shop = Shop { hub: Hub.new(differ()), list: Map.of_pairs([("eggs", 6)]) }
  var ann = Phone.joined("ann", edit shop)
  backup = ann.save()
  ann.list["tea"] = 1
  _ = ann.sync(edit shop)
  ann.restore(backup)
  (shop, ann)
}

test "a change that's undone after a restart doesn't overrule another peer's" {
  var (shop, ann) = after_backup()
  var bo = Phone.joined("bo", edit shop)
  _ = ann.list.swap_remove("eggs")
  ann.restore(ann.save())
  ann.list["eggs"] = 6
  _ = bo.list.swap_remove("eggs")
  _ = bo.sync(edit shop)
  expect ann.sync(edit shop) is [resync]
    and resync.unsent.is_empty()
    and resync.unconfirmed.is_empty()
  _ = bo.sync(edit shop)
  expect [shop.list, ann.list, bo.list].all(list => list == Map.of_pairs([("tea", 1)]))
}

test "a jam in each of 200 launches is one unsent edit" {
  var (shop, ann) = after_backup()
  for _ in 0..200 {
    ann.list.increment("jam")
    ann.restore(ann.save())
  }

  expect ann.sync(edit shop) is [resync]
    and resync.unsent == [Recount { item: "jam", before: none, after: 200 }]
    and resync.unconfirmed.is_empty()
}

type Item = eggs | jam | milk
type Count = Int where 0 <= it <= 2

// What Ann sets each item to in one launch. With 0, she crosses it off.
type Launch = List<(Item, Count)>

fn Phone.make_changes(edit self, launch: Launch) {
  for (item, count) in launch {
    if count == 0 { _ = @list.swap_remove(item.name) } else { @list[item.name] = count }
  }
}

test "after going back to a backup, restarts make no difference to what's handed back" (
  before_backup: (Launch, Launch),
  launches: List<Launch>,
  last: Launch,
) {
  var (shop, ann) = after_backup()
  _ = ann.sync(edit shop)
  level = copy ann.list
  ann.make_changes(before_backup.0)
  ann.restore(ann.save())
  halfway = copy ann.list
  ann.make_changes(before_backup.1)
  backup = ann.save()
  ann.list["bun"] = 1
  _ = ann.sync(edit shop)

  ann.restore(backup)
  for launch in launches {
    ann.make_changes(launch)
    ann.restore(ann.save())
  }

  ann.make_changes(last)
  [resync] = ann.sync(edit shop) else panic("an older save costs one resync")
  expect resync.unsent == recounts(backup.working, resync.replaced)
  expect resync.unconfirmed == recounts(level, halfway) + recounts(halfway, backup.working)
}
