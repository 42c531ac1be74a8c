import shadowsync { Differ, Resync, ToHub }
import ./board { Board, Change, diff, patch }
import ./ends { Client, Server, joined_client, new_client, new_server }
import ./transport { damaged_request }
import ./trips { board_with, quiet_plan, quiet_trips, rests_at }

// Makes the round trips in which the client learns that it's out of step, and then joins again.
fn resync(edit client: Client, edit server: Server) -> Resync<Board, Change> {
  message = damaged_request(client.send())
  _ = server.receive(client.name, message)
  expect client.receive(server.send(client.name)) == :out_of_step
  rejoin(edit client, edit server)
}

fn rejoin(edit client: Client, edit server: Server) -> Resync<Board, Change> {
  :resynced(handed_back) = client.sync(edit server) else panic("no snapshot came")
  expect client.value == server.value
  handed_back
}

test "when the hub finds that the shadows disagree, the peer gets back all that wasn't applied" {
  var server = new_server(), ann = joined_client("ann", edit server)
  server.value.title = "Lunch"
  ann.value.add("tea", 1)
  _ = ann.send()
  ann.value.add("jam", 1)
  handed_back = resync(edit ann, edit server)
  expect handed_back.unsent == [:add("tea", 1), :add("jam", 1)]
  expect handed_back.unconfirmed.is_empty()

  expect ann.apply(handed_back.unsent).is_empty()
  _ = ann.sync(edit server)
  expect server.value == Board { title: "Lunch", tallies: Map.of_pairs([("tea", 1), ("jam", 1)]) }
}

fn lowering_patch(edit board: Board, change: Change) -> Bool {
  fits = patch(edit board, change)
  board.title = board.title.lower_ascii()
  fits
}

test "the checksum notices when the ends patch differently" {
  var server = Server(Differ.new(diff, lowering_patch), Board {})
  var ann = joined_client("ann", edit server)
  ann.value.title = "Lunch"
  expect ann.sync(edit server) == :out_of_step
  expect server.value == Board {}
  expect rejoin(edit ann, edit server).unsent == [:retitle("", "Lunch")]
}

test "a late message from an earlier session doesn't call off a resync" {
  var server = Server(Differ.new(diff, lowering_patch), Board {})
  var earlier_run = joined_client("ann", edit server)
  late = earlier_run.send()
  var ann = joined_client("ann", edit server)
  ann.value.title = "Lunch"
  expect server.receive("ann", ann.send()) == :out_of_step
  expect server.receive("ann", late) == :unknown_session
  expect ann.receive(server.send("ann")) == :out_of_step
  expect rejoin(edit ann, edit server).unsent == [:retitle("", "Lunch")]
}

test "an edit that the hub applied isn't handed back, though its acknowledgment was lost" {
  var server = new_server(), ann = joined_client("ann", edit server)
  ann.value.add("tea", 1)
  _ = server.receive("ann", ann.send())
  ann.value.add("jam", 1)
  ann.disagree_with(edit server)
  handed_back = rejoin(edit ann, edit server)
  expect handed_back.unsent == [:add("jam", 1)] and handed_back.unconfirmed.is_empty()
  expect ann.value.tally("tea") == 1
}

test "a rejection is reported by the resync if its acknowledgment was lost" {
  var server = new_server(), ann = joined_client("ann", edit server)
  server.value.title = "Supper"
  ann.value.title = "Lunch"
  _ = server.receive("ann", ann.send())
  ann.disagree_with(edit server)
  handed_back = rejoin(edit ann, edit server)
  expect handed_back.rejected_there == [:retitle("", "Lunch")] and handed_back.unsent.is_empty()
}

test "a resync reports only the part of a batch that was rejected" {
  var server = new_server(), ann = joined_client("ann", edit server)
  server.value.title = "Supper"
  ann.value.title = "Lunch"
  ann.value.add("tea", 1)
  _ = server.receive("ann", ann.send())
  ann.disagree_with(edit server)
  handed_back = rejoin(edit ann, edit server)
  expect handed_back.rejected_there == [:retitle("", "Lunch")]
  expect handed_back.unsent.is_empty() and handed_back.unconfirmed.is_empty()
  expect ann.value.tally("tea") == 1
}

test "a hub's edit that didn't fit arrives by the resync, and the peer's change is handed back" {
  var server = new_server(), ann = joined_client("ann", edit server)
  server.value.title = "Supper"
  ann.value.title = "Lunch"
  expect ann.receive(server.send("ann")) is :merged(report)
    and report.rejected_here == [:retitle("", "Supper")]
  expect resync(edit ann, edit server).unsent == [:retitle("Supper", "Lunch")]
  expect ann.value.title == "Supper"
}

test "an edit that was handed back isn't applied if its message turns up later" {
  var server = new_server(), ann = joined_client("ann", edit server)
  ann.value.add("tea", 1)
  late = ann.send()
  ann.disagree_with(edit server)
  expect rejoin(edit ann, edit server).unsent == [:add("tea", 1)]
  expect server.receive("ann", late) == :unknown_session
  expect server.value == Board {}
  expect ann.receive(server.send("ann")) == :ignored
}

test "changes made while the peer waits for its snapshot are handed back too" {
  var server = new_server(), ann = joined_client("ann", edit server)
  ann.disagree_with(edit server)
  _ = server.receive("ann", ann.send())
  _ = server.send("ann")  // This is lost.
  ann.value.add("tea", 1)
  expect rejoin(edit ann, edit server).unsent == [:add("tea", 1)]
}

test "a hub that has lost the session can't confirm the edits in flight" {
  var server = new_server(), ann = joined_client("ann", edit server)
  ann.value.add("tea", 1)
  _ = server.receive("ann", ann.send())
  ann.value.add("jam", 1)
  if each(true, false) { server.start_afresh() } else { server.hub.remove("ann") }
  expect server.receive("ann", ann.send()) == :unknown_session
  expect server.hub.peers() == ["ann"]
  expect ann.receive(server.send("ann")) == :out_of_step
  expect server.hub.peers().is_empty()

  handed_back = rejoin(edit ann, edit server)
  expect handed_back.unconfirmed == [:add("tea", 1)] and handed_back.unsent == [:add("jam", 1)]
  expect ann.value.tally("tea") == 1
}

test "`unsent` can undo an unconfirmed edit that never arrived" {
  var (server, ann) = quiet_plan(List.filled(5, "tea"))
  ann.value.add("tea", 1)
  _ = ann.send()  // This is lost.
  ann.value.add("tea", -1)
  server.start_afresh()
  expect quiet_trips(6, edit ann, edit server).resyncs is [resync]
    and resync.unconfirmed == [:add("tea", 1)]
    and resync.unsent == [:add("tea", -1)]
  expect rests_at(board_with(List.filled(4, "tea")), ann, server)
}

test "replaying a whole session to a restarted hub applies nothing" {
  var server = new_server(), ann = new_client("ann")
  request = ann.send()
  _ = ann.sync(edit server)
  ann.value.add("tea", 1)
  update = ann.send()
  _ = server.receive("ann", update)

  // With the tea gone, the checksums alone wouldn't stop the old update.
  server = new_server()
  expect server.receive("ann", request) == :joined
  expect server.receive("ann", update) == :unknown_session
  expect server.value == Board {}
}

test "a restarted peer ignores the snapshot that its earlier run asked for" {
  var server = new_server(), ann = new_client("ann")
  _ = server.receive("ann", ann.send())
  snapshot = server.send("ann")
  server.value.title = "Lunch"
  ann = new_client("ann")
  expect ann.receive(snapshot) == :ignored
  expect rejoin(edit ann, edit server).unsent.is_empty()
}

// Returns a request to join from one of ann's earlier runs.
fn stale_request() -> ToHub<Change> {
  var earlier_run = new_client("ann")
  earlier_run.send()
}

test "late requests from earlier runs don't hide what became of the edits in flight" {
  var server = new_server(), ann = joined_client("ann", edit server)
  if each(true, false) {
    ann.value.add("jam", 1)
    _ = ann.sync(edit server)
  }

  server.value.title = "Supper"
  ann.value.title = "Lunch"
  ann.value.add("tea", 1)
  update = ann.send()
  has_arrived = each(true, false)
  if has_arrived { _ = server.receive("ann", update) }
  for _ in 0..each(1, 3) { expect server.receive("ann", stale_request()) == :joined }

  expect ann.sync(edit server) == :out_of_step
  handed_back = rejoin(edit ann, edit server)
  expect handed_back.unconfirmed.is_empty()
  if has_arrived {
    expect handed_back.rejected_there == [:retitle("", "Lunch")] and handed_back.unsent.is_empty()
  } else {
    expect handed_back.unsent == [:retitle("", "Lunch"), :add("tea", 1)]
  }
}

test "a session that the hub forgot stays unconfirmed, whatever sessions came after it" {
  var server = new_server(), ann = joined_client("ann", edit server)
  ann.value.add("tea", 1)
  _ = server.receive("ann", ann.send())
  if each(true, false) { server.start_afresh() } else { server.hub.remove("ann") }
  _ = server.receive("ann", stale_request())
  expect ann.sync(edit server) == :out_of_step
  handed_back = rejoin(edit ann, edit server)
  expect handed_back.unconfirmed == [:add("tea", 1)] and handed_back.unsent.is_empty()
}

test "a hub that forgot the peer once can confirm its later sessions" {
  var server = new_server(), ann = joined_client("ann", edit server)
  if each(true, false) { server.start_afresh() } else { server.hub.remove("ann") }
  expect ann.sync(edit server) == :out_of_step
  _ = rejoin(edit ann, edit server)
  ann.value.add("tea", 1)
  handed_back = resync(edit ann, edit server)
  expect handed_back.unsent == [:add("tea", 1)] and handed_back.unconfirmed.is_empty()
}

// Joins as if the hub were of a release that leaves out `first_session`.
fn join_older_hub(edit client: Client, edit server: Server) -> Resync<Board, Change> {
  request = client.send()
  _ = server.receive(client.name, request)
  var message = server.send(client.name)
  if edit message is :snapshot(snapshot) { snapshot.first_session = none }
  :resynced(handed_back) = client.receive(message) else panic("no snapshot came")
  handed_back
}

test "an applied edit isn't called unsent by an older hub that has restarted" {
  var server = new_server(), ann = new_client("ann")
  _ = join_older_hub(edit ann, edit server)
  ann.value.add("tea", 1)
  _ = server.receive("ann", ann.send())
  server.start_afresh()
  expect ann.sync(edit server) == :out_of_step
  handed_back = join_older_hub(edit ann, edit server)
  expect handed_back.unconfirmed == [:add("tea", 1)] and handed_back.unsent.is_empty()
}

test "an applied edit isn't called unsent, even if an app mixes up its peers' names" {
  var server = new_server(), bo = joined_client("bo", edit server)
  var ann = joined_client("ann", edit server)
  ann.value.add("tea", 1)
  _ = server.receive("ann", ann.send())
  if each(true, false) {
    ann.name = "bo"
  } else {
    bo = joined_client("ann", edit server)
    bo.value.add("jam", 1)
    _ = bo.sync(edit server)
  }

  expect ann.sync(edit server) == :out_of_step
  handed_back = rejoin(edit ann, edit server)
  expect handed_back.unconfirmed == [:add("tea", 1)] and handed_back.unsent.is_empty()
}

test "a request from before the last resync doesn't cause another" {
  var server = new_server(), ann = new_client("ann")
  request = ann.send()
  _ = ann.sync(edit server)
  _ = resync(edit ann, edit server)
  expect server.receive("ann", request) == :ignored
  expect ann.sync(edit server) == :ignored
}

fn server_owing_resync() -> Server {
  var server = new_server(), ann = joined_client("ann", edit server)
  expect server.receive("ann", damaged_request(ann.send())) == :out_of_step
  server
}

test "a peer that has a session and is owed a resync is listed once" {
  expect server_owing_resync().hub.peers() == ["ann"]
}

test "a peer that has joined again isn't asked to resync" {
  var server = server_owing_resync(), ann = new_client("ann")
  expect server.receive("ann", ann.send()) == :joined
  expect server.send("ann") is :snapshot(_)
}

test "a peer that has been removed isn't asked to resync" {
  var server = server_owing_resync()
  server.hub.remove("ann")
  expect server.hub.peers().is_empty() and server.hub.send("ann", server.value) is none
}
