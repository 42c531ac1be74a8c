import bytes
import json
import shadowsync { Differ, Hub, HubSave }
import ./board { Board, Change, differ, higher_checksum }
import ./ends { Client, joined_client, new_client, new_server }
import ./transport { damaged_request, relayed }
import ./trips { Order, board_with, plan, trips }

type Save = HubSave<Text, Board, Change>

test "a restored hub takes a lost batch and the changes after it, with no resync" {
  var (server, ann) = plan()
  var bo = joined_client("bo", edit server)
  save = server.save()
  server.restore(
    each(json.decode<Save>(json.encode(save)), try bytes.try_decode<Save>(bytes.encode(save)))
  )
  expect server.hub.peers() == ["ann", "bo"]
  ann.value.title = "Plan B"
  _ = ann.send()  // This is lost.
  ann.value.title = "Plan C"
  if each(false, true) { ann.restart() }
  expect trips(4, edit ann, edit server, each(Order.all)).is_seamless()
  expect trips(3, edit bo, edit server).is_seamless()
  expect [server.value, ann.value, bo.value].all(board => board == Board { title: "Plan C" })
}

test "a batch that the hub merged after its save arrives again, if the answer was lost" {
  var (server, ann) = plan()
  save = server.save()
  ann.value.add("tea", 1)
  expect server.receive("ann", ann.send()) is :merged(_)
  _ = server.send("ann")  // This is lost.
  server.restore(save)
  expect trips(4, edit ann, edit server, each(Order.all)).is_seamless()
  expect server.value == board_with(["tea"]) and ann.value == server.value
}

test "an edit that the hub acknowledged after its save is only in `replaced`" {
  var (server, ann) = plan()
  save = server.save()
  ann.value.add("tea", 1)
  _ = ann.sync(edit server)
  server.restore(save)
  expect trips(4, edit ann, edit server, each(Order.all)).resyncs is [resync]
    and resync.replaced == board_with(["tea"])
    and resync.unsent.is_empty()
    and resync.unconfirmed.is_empty()
  expect server.value == board_with([]) and ann.value == server.value
}

test "a late answer from the hub's earlier run doesn't stand in for the new run's" {
  var (server, ann) = plan()
  save = server.save()
  ann.value.title = "Mine"
  _ = server.receive("ann", ann.send())
  late = server.send("ann")
  server.restore(save)
  server.value.title = "Theirs"
  _ = trips(each(1, 2), edit ann, edit server)
  expect ann.receive(late) == :ignored
  expect trips(3, edit ann, edit server).at_peer is [report]
    and report.rejected_there == [:retitle("Plan", "Mine")]
}

test "a hub that's saved while a peer joins sends it one snapshot" {
  var server = new_server(board_with(["tea"])), ann = new_client("ann")
  _ = server.receive("ann", ann.send())
  if each(true, false) { _ = server.send("ann") }
  server.restart()
  ann.value.add("jam", 1)
  expect trips(5, edit ann, edit server, each(Order.all)).snapshots == 1
  expect server.value == board_with(["tea", "jam"]) and ann.value == server.value
}

test "a resync that the hub owed when it was saved still happens" {
  var (server, ann) = plan()
  ann.value.add("tea", 1)
  expect server.receive("ann", damaged_request(ann.send())) == :out_of_step
  server.restart()
  expect server.send("ann") is :resync(_)
}

test "a restored hub still owes its snapshot to a restored peer" {
  var server = new_server(), ann = new_client("ann")
  ann.restart()
  _ = server.receive("ann", ann.send())
  server.restart()
  expect ann.receive(server.send("ann")) is :resynced(_)
}

test "a hub that has been restored still knows what became of a batch in flight" {
  var (server, ann) = plan()
  for _ in 0..2 {
    ann.value.add("jam", 1)
    _ = trips(1, edit ann, edit server)
  }

  // This leaves Ann in a session of the second run's, and the hub's last receipt is from its first.
  server.restart()
  var earlier_run = new_client("ann")
  _ = server.receive("ann", earlier_run.send())
  expect trips(2, edit ann, edit server).resyncs.size == 1

  server.restart()
  _ = server.receive("ann", earlier_run.send())
  ann.value.add("tea", 1)
  expect trips(2, edit ann, edit server).resyncs is [resync]
    and resync.unsent == [:add("tea", 1)]
    and resync.unconfirmed.is_empty()
}

test "a late request to resume doesn't bring back a session that the hub has removed" {
  var (server, ann) = plan()
  server.restart()
  _ = ann.sync(edit server)
  request = ann.send()
  _ = ann.sync(edit server)
  ann.value.add("tea", 1)
  update = ann.send()
  expect server.receive("ann", update) is :merged(_)
  server.value.add("tea", -1)
  server.hub.remove("ann")
  expect server.receive("ann", request) == :joined
  expect server.receive("ann", update) == :unknown_session
}

test "a damaged snapshot is asked for again when a session can't be resumed" {
  var (server, ann) = plan()
  save = server.save()
  ann.value.add("tea", 1)
  _ = ann.sync(edit server)
  server.restore(save)
  _ = ann.sync(edit server)
  _ = server.receive("ann", ann.send())
  var message = server.send("ann")
  if edit message is :snapshot(snapshot) { snapshot.value.title = "Plain" }
  expect ann.receive(message) == :out_of_step
  expect ann.sync(edit server) is :resynced(_)
}

test "a save of 10,000 tallies and 200 peers is small, and restores with its keys sorted" {
  set_time_limit(240s)
  var server = new_server(Board { title: "Plan" }), clients = List<Client>()
  for n in 0..10_000 { server.value.add("tally {n}", 1) }
  for n in 0..200 { clients.push(joined_client("peer {n}", edit server)) }

  // The peers end up from none to three edits behind, and some have a batch on its way to them.
  for round in 1..=3 {
    server.value.add("tally {round}", if round == 2 { -1 } else { 1 })
    for n, edit client in clients {
      if n % 4 == round { _ = trips(1 + n % 3 % 2, edit client, edit server) }
    }
  }

  for n in 0..200 by 5 { _ = server.send("peer {n}") }
  save = server.save()
  expect json.encode(save).size <= 3 * json.encode(server.value).size
  expect Hub.restore(Differ { ..differ(), checksum: higher_checksum }, save) fails :wrong_checksum

  server.restore(relayed(save))
  expect server.value == save.working
  for edit client in clients {
    expect trips(4, edit client, edit server).is_seamless() and client.value == server.value
  }
}
