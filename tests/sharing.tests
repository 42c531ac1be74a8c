import shadowsync { Report }
import ./board { Board }
import ./ends { joined_client, new_client, new_server }

test "a peer that joins takes the hub's value, and is handed its own changes" {
  var server = new_server(Board { title: "Lunch" }), ann = new_client("ann")
  ann.value.add("tea", 1)
  expect ann.sync(edit server) is :resynced(resync)
    and resync.unsent == [:add("tea", 1)]
    and resync.replaced.tally("tea") == 1
  expect ann.value == Board { title: "Lunch" }
}

test "an edit reaches the other peers, and isn't echoed to its author" {
  var server = new_server()
  var ann = joined_client("ann", edit server), bo = joined_client("bo", edit server)
  ann.value.add("tea", 1)
  server.value.title = "Lunch"
  expect ann.sync(edit server) == :merged(Report { applied: [:retitle("", "Lunch")] })
  expect bo.sync(edit server)
    == :merged(Report { applied: [:retitle("", "Lunch"), :add("tea", 1)] })
  expect ann.sync(edit server) == :ignored and bo.sync(edit server) == :ignored
  expect ann.value == server.value and bo.value == server.value
}

test "both ends report a peer's edit that doesn't fit" {
  var server = new_server(), ann = joined_client("ann", edit server)
  server.value.title = "Supper"
  ann.value.title = "Lunch"
  ann.value.add("tea", 1)
  expect server.receive("ann", ann.send())
    == :merged(Report { applied: [:add("tea", 1)], rejected_here: [:retitle("", "Lunch")] })
  expect ann.receive(server.send("ann")) == :merged(Report {
    applied: [:retitle("Lunch", "Supper")],
    rejected_there: [:retitle("", "Lunch")],
  })
}

test "both ends report a hub's edit that doesn't fit" {
  var server = new_server(), ann = joined_client("ann", edit server)
  ann.value.title = "Lunch"
  server.value.title = "Supper"
  server.value.add("jam", 1)
  expect ann.receive(server.send("ann"))
    == :merged(Report { applied: [:add("jam", 1)], rejected_here: [:retitle("", "Supper")] })
  expect server.receive("ann", ann.send()) == :merged(Report {
    applied: [:retitle("Supper", "Lunch")],
    rejected_there: [:retitle("", "Supper")],
  })
}

test "a peer that never stops editing still gets the others' edits" {
  var server = new_server(), ann = joined_client("ann", edit server)
  for round in 1..=5 {
    server.value.add("jam", 1)
    _ = server.send("ann")  // This is lost.
    ann.value.add("tea", 1)
    _ = server.receive("ann", ann.send())
    ann.value.add("tea", 1)
    _ = ann.send()  // And this is sent before the answer arrives.
    _ = ann.receive(server.send("ann"))
    expect ann.value.tally("jam") == round
  }
}

test "putting back an earlier working copy is an edit like any other" {
  var server = new_server(), ann = joined_client("ann", edit server)
  saved = copy ann.value
  ann.value.add("tea", 1)
  expect ann.sync(edit server) is :merged(_) and server.value.tally("tea") == 1
  ann.value = saved
  ann.value.add("jam", 1)
  expect ann.sync(edit server) == :merged(Report {})
  expect server.value == Board { tallies: Map.of_pairs([("jam", 1)]) } and ann.value == server.value
}

test "a lost snapshot is sent again, but only when it's asked for" {
  var server = new_server(Board { title: "Lunch" }), ann = new_client("ann")
  expect server.receive("ann", ann.send()) == :joined
  expect server.send("ann") is :snapshot(_)
  server.value.title = "Supper"
  expect ann.receive(server.send("ann")) == :ignored
  expect ann.sync(edit server) is :resynced(_)
  _ = ann.sync(edit server)
  expect ann.value.title == "Supper"
}

test "a repeated request or snapshot doesn't disturb the session" {
  var server = new_server(), ann = new_client("ann")
  request = ann.send()
  _ = server.receive("ann", request)
  snapshot = server.send("ann")
  _ = ann.receive(snapshot)
  ann.value.add("tea", 1)
  _ = ann.sync(edit server)
  expect server.receive("ann", request) == :ignored
  expect server.send("ann") is :update(_, _)
  expect ann.receive(snapshot) == :ignored
  expect ann.value.tally("tea") == 1
}

test "a peer that's heard from in its session isn't sent the snapshot again" {
  var server = new_server(), ann = new_client("ann")
  request = ann.send()
  _ = ann.sync(edit server)
  expect server.receive("ann", request) == :ignored
  if each(true, false) { ann.value.add("tea", 1) }
  _ = server.receive("ann", ann.send())
  expect server.send("ann") is :update(_, _)
}

test "a damaged snapshot doesn't replace the working copy" {
  var server = new_server(Board { title: "Lunch" }), ann = new_client("ann")
  _ = server.receive("ann", ann.send())
  var message = server.send("ann")
  if edit message is :snapshot(snapshot) { snapshot.value.title = "Lurch" }
  expect ann.receive(message) == :out_of_step and ann.value == Board {}
  expect ann.sync(edit server) is :resynced(_) and ann.value.title == "Lunch"
}

test "a peer is settled only when the hub has acknowledged all its changes" {
  var server = new_server(), ann = new_client("ann")
  expect not ann.peer.is_settled(ann.value)
  _ = ann.sync(edit server)
  expect ann.peer.is_settled(ann.value)
  ann.value.add("tea", 1)
  expect not ann.peer.is_settled(ann.value)
  _ = ann.send()
  expect not ann.peer.is_settled(ann.value)
  _ = ann.sync(edit server)
  expect ann.peer.is_settled(ann.value)
}

test "the hub has nothing for a peer that it has removed" {
  var server = new_server()
  for name in ["ann", "bo"] { _ = joined_client(name, edit server) }
  server.hub.remove("ann")
  expect server.hub.peers() == ["bo"]
  expect server.hub.send("ann", server.value) is none
}
