import bytes
import json
import shadowsync { Differ, Peer, PeerSave, ToHub, ToPeer }
import ./board { Board, Change, differ, patch }
import ./ends { joined_client, new_client, new_server }
import ./transport { damaged_request }
import ./trips { Order, board_with, hands_back, plan, quiet_plan, quiet_trips, rests_at, trips }

type Save = PeerSave<Board, Change>

test "offline edits survive two restores, with no resync" {
  var (server, ann) = plan()
  ann.value.add("tea", 1)
  _ = ann.send()  // This is lost.
  ann.value.add("jam", 1)
  ann.restore(json.decode<Save>(json.encode(ann.save())))
  ann.value.add("milk", 1)
  ann.restore(try bytes.try_decode<Save>(bytes.encode(ann.save())))
  server.value.add("bun", 1)
  expect trips(4, edit ann, edit server).is_seamless()
  expect server.value == board_with(["tea", "jam", "milk", "bun"]) and ann.value == server.value
}

test "a restored peer is told once of a rejection whose answer was lost" {
  var (server, ann) = plan()
  server.value.title = "Theirs"
  ann.value.title = "Mine"
  ann.value.add("tea", 1)
  message = ann.send()
  save = ann.save()
  _ = server.receive("ann", message)
  _ = server.send("ann")  // This is lost.
  ann.restore(save)
  story = trips(6, edit ann, edit server, each(Order.all))
  expect story.is_seamless()
  expect story.at_peer.flat_map(report => report.rejected_there) == [:retitle("Plan", "Mine")]
  expect server.value == board_with(["tea"], "Theirs") and ann.value == server.value
}

test "an older save's changes are unconfirmed, and those made after restoring it are unsent" {
  var (server, ann) = plan()
  ann.value.add("tea", 1)
  save = ann.save()
  _ = trips(each(1, 2), edit ann, edit server)
  ann.restore(save)
  ann.value.add("jam", 1)
  expect hands_back(trips(4, edit ann, edit server, each(Order.all)), ["tea"], ["jam"])
  expect server.value == board_with(["tea", "jam"]) and ann.value == server.value
}

test "a change made after restoring isn't taken for one that looks the same" {
  var (server, ann) = plan()
  save = ann.save()
  ann.value.add("tea", 1)
  _ = ann.sync(edit server)
  ann.restore(save)
  ann.value.add("tea", 1)
  expect hands_back(trips(4, edit ann, edit server, each(Order.all)), [], ["tea"])
  expect server.value == board_with(["tea", "tea"]) and ann.value == server.value
}

test "a save from before the peer was removed and rejoined doesn't lock it out" {
  var (server, ann) = plan()
  save = ann.save()
  server.hub.remove("ann")
  expect trips(2, edit ann, edit server).resyncs.size == 1
  ann.value.add("tea", 1)
  _ = ann.sync(edit server)
  ann.restore(save)
  ann.value.add("jam", 1)
  expect hands_back(trips(6, edit ann, edit server, each(Order.all)), [], ["jam"])
  expect server.value == board_with(["tea", "jam"]) and ann.value == server.value
}

test "a save that's restored twice delivers its changes once" {
  var (server, ann) = plan()
  ann.value.add("tea", 1)
  save = ann.save()
  ann.restore(save)
  expect trips(3, edit ann, edit server).is_seamless()
  ann.restore(save)
  expect hands_back(trips(3, edit ann, edit server), ["tea"], [])
  expect server.value == board_with(["tea"]) and ann.value == server.value
}

test "a saved batch is unconfirmed once the hub has merged another" {
  var (server, ann) = plan()
  server.value.title = "Theirs"
  ann.value.title = "Mine"
  _ = ann.send()
  save = ann.save()
  _ = trips(2, edit ann, edit server)
  ann.restore(save)
  expect trips(2, edit ann, edit server).resyncs is [resync]
    and resync.unconfirmed == [:retitle("Plan", "Mine")]
    and resync.unsent.is_empty()
}

test "changes made after restoring an older save are still unsent after a current one" {
  var (server, ann) = plan()
  ann.value.add("tea", 1)
  save = ann.save()
  if each(true, false) { ann.restore(save) }
  _ = trips(3, edit ann, edit server)
  ann.restore(save)
  for name in ["jam", "milk"] {
    ann.value.add(name, 1)
    ann.restart()
  }

  ann.value.add("bun", 1)
  expect hands_back(trips(3, edit ann, edit server), ["tea"], ["jam", "milk", "bun"])
  expect server.value == board_with(["tea", "jam", "milk", "bun"]) and ann.value == server.value
}

type Sequel = nothing | restart | new_peer

test "an offline run's changes are unconfirmed once that run or a later one has delivered them" {
  var (server, ann) = plan()
  ann.value.add("tea", 1)
  ann.restart()
  ann.value.add("jam", 1)
  save = ann.save()
  sequel = each(Sequel.all)
  if sequel == :restart { ann.restore(save) }
  _ = trips(3, edit ann, edit server)
  if sequel == :new_peer {
    ann = joined_client("ann", edit server)
    ann.value.add("bun", 1)
    _ = ann.sync(edit server)
  }

  ann.restore(save)
  ann.value.add("milk", 1)
  expect hands_back(trips(3, edit ann, edit server), ["tea", "jam"], ["milk"])
}

test "later changes are only in doubt if a backup has changes from three runs or more" {
  var (server, ann) = plan()
  saved = ["tea", "jam", "milk", "oats"][..each(1..=4)]
  for name in saved {
    ann.restart()
    ann.value.add(name, 1)
  }

  backup = ann.save()
  _ = trips(3, edit ann, edit server)
  ann.restore(backup)
  for name in ["rice", "salt"] {
    ann.value.add(name, 1)
    ann.restart()
  }

  ann.value.add("bun", 1)
  story = trips(3, edit ann, edit server)
  if saved.size < 3 {
    expect hands_back(story, saved, ["rice", "salt", "bun"])
  } else {
    expect hands_back(story, saved + ["rice", "salt"], ["bun"])
  }
}

test "changes that cancel out among a backup's joined runs aren't reported" {
  var (server, ann) = quiet_plan()
  for name in ["jam", "milk", "tea"] {
    ann.restart()
    ann.value.add(name, 1)
  }

  backup = ann.save()
  _ = quiet_trips(6, edit ann, edit server)
  ann.restore(backup)
  ann.value.add("tea", -1)
  ann.restart()
  story = quiet_trips(6, edit ann, edit server)
  expect hands_back(story, ["jam", "milk"], [])
  expect story.resyncs[0].replaced == board_with(["jam", "milk"])
  expect rests_at(board_with(["jam", "milk", "tea"]), ann, server)
}

fn fussy_patch(edit board: Board, change: Change) -> Bool {
  change is not :retitle(_, "Rude") and patch(edit board, change)
}

test "a change that the app's patch refuses doesn't spoil later saves" {
  var (server, ann) = plan()
  for title in ["Rude", "A", "B", "C", "Polite"] {
    ann.value.title = title
    ann.peer = Peer.restore(Differ { ..differ(), patch: fussy_patch }, ann.save()).0
  }

  server.hub.remove("ann")
  expect trips(3, edit ann, edit server).resyncs is [resync]
    and resync.unconfirmed == [:retitle("Plan", "A"), :retitle("A", "B"), :retitle("B", "Polite")]
}

type Gap = not_joined | removed | afresh

test "all of a current save's changes are unconfirmed if the hub has no record of its session" {
  var (server, ann) = plan()
  gap = each(Gap.all)
  if gap == :not_joined { ann = new_client("ann") }
  ann.value.add("tea", 1)
  _ = ann.send()
  ann.value.add("jam", 1)
  ann.restart()
  ann.value.add("milk", 1)
  ann.restart()
  ann.value.add("bun", 1)
  if gap == :removed { server.hub.remove("ann") }
  if gap == :afresh { server.start_afresh() }
  story = trips(4, edit ann, edit server, each(Order.all))
  expect hands_back(story, ["tea", "jam", "milk"], ["bun"])
}

test "a save that's made during a resync hands back its changes as unsent, but only once" {
  var (server, ann) = plan()
  ann.value.add("tea", 1)
  _ = ann.send()
  ann.disagree_with(edit server)
  ann.value.add("jam", 1)
  save = ann.save()
  request = ann.send()
  if each(true, false) { _ = server.receive("ann", request) }
  ann.restore(save)
  expect hands_back(trips(3, edit ann, edit server), [], ["tea", "jam"])
  expect server.receive("ann", request) == :ignored

  ann.restore(save)
  expect hands_back(trips(3, edit ann, edit server), ["tea", "jam"], [])
  expect server.value == board_with(["tea", "jam"]) and ann.value == server.value
}

test "a peer that's restored during a resync ignores the answers that an earlier run got" {
  var (server, ann) = plan()
  ann.value.add("tea", 1)
  ann.disagree_with(edit server)
  save = ann.save()
  ann.restore(save)
  var late = List<ToPeer<Board, Change>>()
  for _ in 0..3 {
    _ = server.receive("ann", ann.send())
    late.push(server.send("ann"))
    if ann.receive(try late.last()) is :resynced(_) { ann.value.add("tea", 1) }
  }

  ann.restore(save)
  for message in late { expect ann.receive(message) == :ignored }
  expect hands_back(trips(3, edit ann, edit server), ["tea"], [])
}

test "a session whose shadows disagree isn't resumed" {
  var (server, ann) = plan()
  ann.value.add("tea", 1)
  damaged = damaged_request(ann.send())
  ann.restart()
  _ = ann.sync(edit server)
  expect server.receive("ann", damaged) == :out_of_step
  expect hands_back(trips(1, edit ann, edit server), [], ["tea"])
}

test "an offline run's changes are unconfirmed if the hub has since removed the peer" {
  var (server, ann) = plan()
  earlier = ann.save()
  ann.restart()
  ann.value.add("tea", 1)
  save = ann.save()
  _ = trips(3, edit ann, edit server)
  server.hub.remove("ann")

  // This breaks the rule about later saves, to leave the hub with a run that never had the tea.
  ann.restore(earlier)
  ann.value.add("jam", 1)
  _ = trips(2, edit ann, edit server)
  ann.restore(save)
  expect hands_back(trips(2, edit ann, edit server), ["tea"], [])
}

test "a restored peer's later resyncs take no longer, and leave nothing unconfirmed" {
  var (server, ann) = plan()
  ann.value.add("jam", 1)
  ann.restart()
  _ = trips(3, edit ann, edit server)
  for _ in 0..2 {
    ann.value.add("tea", 1)
    _ = ann.send()
    ann.disagree_with(edit server)
    expect hands_back(trips(1, edit ann, edit server), [], ["tea"])
    _ = trips(1, edit ann, edit server)
  }
}

test "a save's changes aren't handed back once they've been acknowledged" {
  var (server, ann) = plan()
  ann.value.add("tea", 1)
  ann.restart()
  _ = trips(3, edit ann, edit server)
  ann.value.add("jam", 1)
  server.start_afresh()
  expect hands_back(trips(2, edit ann, edit server), ["jam"], [])
}

test "late messages from a peer's earlier runs cause no resync, and deliver nothing twice" {
  var server = new_server(Board { title: "Plan" }), ann = new_client("ann")
  var late: List<ToHub<Change>> = [ann.send()]
  _ = ann.sync(edit server)
  ann.value.add("tea", 1)
  save = ann.save()
  late.push(ann.send())
  for _ in 0..2 {
    ann.restore(save)
    late.push(ann.send())
    _ = ann.sync(edit server)
    late.push(ann.send())
  }

  ann.restore(save)
  _ = trips(2, edit ann, edit server)
  for message in late + late {
    expect server.receive("ann", message) is :ignored | :unknown_session
    expect trips(2, edit ann, edit server).is_seamless()
  }

  expect server.value == board_with(["tea"]) and ann.value == server.value
}
