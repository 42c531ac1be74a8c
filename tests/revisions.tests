// What Ann and the hub see as each raises its revision, with ends that only send on a yes.

import ./trips { board_with, hands_back, quiet_plan, quiet_trips, rests_at }

test "an upgraded hub sends no snapshot until it's asked for one" {
  var (server, ann) = quiet_plan()
  server.upgrade()
  do_they_arrive = each(true, false)
  for _ in 0..10 {
    expect server.needs_to_send("ann")
    message = server.send("ann")
    expect message is not :snapshot(_)
    if do_they_arrive { _ = ann.receive(message) }
  }
}

test "an edit waits while the revisions differ, and is then handed back once" {
  var (server, ann) = quiet_plan()
  ann.value.add("tea", 1)
  is_hub_first = each(true, false)
  if is_hub_first { server.upgrade() } else { ann.upgrade() }
  expect quiet_trips(10, edit ann, edit server).resyncs.is_empty()
  expect ann.needs_to_send()
  expect ann.value == board_with(["tea"]) and server.value == board_with([])

  if is_hub_first { ann.upgrade() } else { server.upgrade() }
  expect hands_back(quiet_trips(6, edit ann, edit server), [], ["tea"])
  expect rests_at(board_with(["tea"]), ann, server)
}

test "a peer's backup from before an upgrade leaves its changes unconfirmed" {
  var (server, ann) = quiet_plan()
  ann.value.add("jam", 2)
  backup = ann.save()
  server.upgrade()
  ann.upgrade()
  _ = quiet_trips(6, edit ann, edit server)
  expect rests_at(board_with(["jam", "jam"]), ann, server)

  ann.restore(backup)
  ann.value.add("bun", 1)
  expect quiet_trips(6, edit ann, edit server).resyncs is [resync]
    and resync.unconfirmed == [:add("jam", 2)]
    and resync.unsent == [:add("bun", 1)]
  expect rests_at(board_with(["jam", "jam", "bun"]), ann, server)
}

test "a hub's backup from before an upgrade leaves later edits only in `replaced`" {
  teas = ["tea", "tea", "tea"].list()
  var (server, ann) = quiet_plan(teas)
  backup = server.save()
  server.upgrade()
  ann.upgrade()
  _ = quiet_trips(6, edit ann, edit server)
  ann.value.add("jam", 2)
  _ = quiet_trips(6, edit ann, edit server)
  with_jams = board_with(teas + ["jam", "jam"])
  expect rests_at(with_jams, ann, server)

  server.restore(backup)
  story = quiet_trips(6, edit ann, edit server)
  expect hands_back(story, [], []) and story.resyncs[0].replaced == with_jams
  expect rests_at(board_with(teas), ann, server)
}
