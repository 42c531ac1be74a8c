import shadowsync { Report }
import ./board { Board }
import ./ends { Client, Server }

test "a peer that joins takes the hub's value, and is handed its own changes" {
  var server = Server(Board { title: "Lunch" }), ann = Client("ann")
  ann.board.add("tea", 1)
  expect ann.sync(edit server) is :resynced(resync)
    and resync.unsent == [:add("tea", 1)]
    and resync.replaced.tally("tea") == 1
  expect ann.board == Board { title: "Lunch" }
}

test "an edit reaches the other peers, and isn't echoed to its author" {
  var server = Server()
  var ann = Client.joined("ann", edit server), bo = Client.joined("bo", edit server)
  ann.board.add("tea", 1)
  server.board.title = "Lunch"
  expect ann.sync(edit server) == :merged(Report { applied: [:retitle("", "Lunch")] })
  expect bo.sync(edit server)
    == :merged(Report { applied: [:retitle("", "Lunch"), :add("tea", 1)] })
  expect ann.sync(edit server) == :ignored and bo.sync(edit server) == :ignored
  expect ann.board == server.board and bo.board == server.board
}

test "both ends report a peer's edit that doesn't fit" {
  var server = Server(), ann = Client.joined("ann", edit server)
  server.board.title = "Supper"
  ann.board.title = "Lunch"
  ann.board.add("tea", 1)
  expect server.receive("ann", ann.send())
    == :merged(Report { applied: [:add("tea", 1)], rejected_here: [:retitle("", "Lunch")] })
  expect ann.receive(server.send("ann")) == :merged(Report {
    applied: [:retitle("Lunch", "Supper")],
    rejected_there: [:retitle("", "Lunch")],
  })
}

test "both ends report a hub's edit that doesn't fit" {
  var server = Server(), ann = Client.joined("ann", edit server)
  ann.board.title = "Lunch"
  server.board.title = "Supper"
  server.board.add("jam", 1)
  expect ann.receive(server.send("ann"))
    == :merged(Report { applied: [:add("jam", 1)], rejected_here: [:retitle("", "Supper")] })
  expect server.receive("ann", ann.send()) == :merged(Report {
    applied: [:retitle("Supper", "Lunch")],
    rejected_there: [:retitle("", "Supper")],
  })
}

test "a peer that never stops editing still gets the others' edits" {
  var server = Server(), ann = Client.joined("ann", edit server)
  for round in 1..=5 {
    server.board.add("jam", 1)
    _ = server.send("ann")  // This is lost.
    ann.board.add("tea", 1)
    _ = server.receive("ann", ann.send())
    ann.board.add("tea", 1)
    _ = ann.send()  // And this is sent before the answer arrives.
    _ = ann.receive(server.send("ann"))
    expect ann.board.tally("jam") == round
  }
}

test "putting back an earlier working copy is an edit like any other" {
  var server = Server(), ann = Client.joined("ann", edit server)
  saved = copy ann.board
  ann.board.add("tea", 1)
  expect ann.sync(edit server) is :merged(_) and server.board.tally("tea") == 1
  ann.board = saved
  ann.board.add("jam", 1)
  expect ann.sync(edit server) == :merged(Report {})
  expect server.board == Board { tallies: Map.of_pairs([("jam", 1)]) } and ann.board == server.board
}

test "a lost snapshot is sent again, but only when it's asked for" {
  var server = Server(Board { title: "Lunch" }), ann = Client("ann")
  expect server.receive("ann", ann.send()) == :joined
  expect server.send("ann") is :snapshot(_)
  server.board.title = "Supper"
  expect ann.receive(server.send("ann")) == :ignored
  expect ann.sync(edit server) is :resynced(_)
  _ = ann.sync(edit server)
  expect ann.board.title == "Supper"
}

test "a repeated request or snapshot doesn't disturb the session" {
  var server = Server(), ann = Client("ann")
  request = ann.send()
  _ = server.receive("ann", request)
  snapshot = server.send("ann")
  _ = ann.receive(snapshot)
  ann.board.add("tea", 1)
  _ = ann.sync(edit server)
  expect server.receive("ann", request) == :ignored
  expect server.send("ann") is :update(_, _)
  expect ann.receive(snapshot) == :ignored
  expect ann.board.tally("tea") == 1
}

test "a peer that's heard from in its session isn't sent the snapshot again" {
  var server = Server(), ann = Client("ann")
  request = ann.send()
  _ = ann.sync(edit server)
  expect server.receive("ann", request) == :ignored
  if each(true, false) { ann.board.add("tea", 1) }
  _ = server.receive("ann", ann.send())
  expect server.send("ann") is :update(_, _)
}

test "a damaged snapshot doesn't replace the working copy" {
  var server = Server(Board { title: "Lunch" }), ann = Client("ann")
  _ = server.receive("ann", ann.send())
  var message = server.send("ann")
  if edit message is :snapshot(snapshot) { snapshot.value.title = "Lurch" }
  expect ann.receive(message) == :out_of_step and ann.board == Board {}
  expect ann.sync(edit server) is :resynced(_) and ann.board.title == "Lunch"
}

test "a peer is settled only when the hub has acknowledged all its changes" {
  var server = Server(), ann = Client("ann")
  expect not ann.peer.is_settled(ann.board)
  _ = ann.sync(edit server)
  expect ann.peer.is_settled(ann.board)
  ann.board.add("tea", 1)
  expect not ann.peer.is_settled(ann.board)
  _ = ann.send()
  expect not ann.peer.is_settled(ann.board)
  _ = ann.sync(edit server)
  expect ann.peer.is_settled(ann.board)
}

test "the hub has nothing for a peer that it has removed" {
  var server = Server()
  for name in ["ann", "bo"] { _ = Client.joined(name, edit server) }
  server.hub.remove("ann")
  expect server.hub.peers() == ["bo"]
  expect server.hub.send("ann", server.board) is none
}
