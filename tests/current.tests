// Restoring a current save should be as if there had been no restart. So these take the same steps
// in two worlds, restart one of them, and compare what follows.

import shadowsync { ToHub, ToPeer }
import ./board { Board, Change }
import ./ends { Client, Server }
import ./trips { Order, Pace, Story, plan, trips }

type Step =
  | peer_adds
  | hub_adds
  | peer_retitles
  | hub_retitles
  | peer_sends
  | hub_sends
  | to_hub
  | to_peer

type Restart = peer | hub | both | both_twice

type World {
  server: Server,
  ann: Client,
  to_hub: ToHub<Change>? = none,
  to_peer: ToPeer<Board, Change>? = none,
}

fn World.after(steps: [Step]) -> World {
  (server, ann) = plan()
  var world = World { server, ann }
  for at, step in steps { world.take_step(step, "title {at}") }
  world
}

fn World.take_step(edit self, step: Step, title: Str) {
  match step {
    :peer_adds => @ann.value.add("tea", 1)
    :hub_adds => @server.value.add("tea", 1)
    :peer_retitles => @ann.value.title = title
    :hub_retitles => @server.value.title = title
    :peer_sends => @to_hub = @ann.send()
    :hub_sends => @to_peer = @server.send("ann")
    :to_hub => if @to_hub is some(message) { _ = @server.receive("ann", message) }
    :to_peer => if @to_peer is some(message) { _ = @ann.receive(message) }
  }
}

fn World.restart(edit self, restart: Restart) {
  for _ in 0..if restart == :both_twice { 2 } else { 1 } {
    if restart != :hub { @ann.restart() }
    if restart != :peer { @server.restart() }
  }
}

fn World.trips(edit self, count: Int, order: Order, pace: Pace = :always) -> Story {
  trips(count, edit @ann, edit @server, order, pace)
}

fn expect_seamless(steps: [Step], restart: Restart, order: Order, pace: Pace) {
  var plain = World.after(steps), restarted = World.after(steps)
  restarted.restart(restart)

  // After each round trip, the restarted world has been told as much as the plain one had two
  // before.
  var expected: Story = Story {}, story = restarted.trips(2, order, pace)
  for _ in 0..4 {
    expected.extend(plain.trips(1, order, pace))
    story.extend(restarted.trips(1, order, pace))
    expect story.at_peer.size >= expected.at_peer.size and story.at_hub.size >= expected.at_hub.size
  }

  expect story == expected and story.is_seamless()
  expect restarted.server.value == plain.server.value and restarted.ann.value == plain.ann.value
}

fn Story.extend(edit self, later: Story<T, Edit>) {
  @at_peer.extend(later.at_peer)
  @at_hub.extend(later.at_hub)
  @resyncs.extend(later.resyncs)
  @snapshots += later.snapshots
}

test "a restart delays the same reports by at most two round trips" (steps: List<Step>) {
  for restart in Restart.all {
    for order in Order.all {
      for pace in Pace.all { expect_seamless(steps, restart, order, pace) }
    }
  }
}

test "a restart doesn't change who wins a conflict" {
  expect_seamless(
    [:peer_retitles, :hub_retitles],
    each(Restart.all),
    each(Order.all),
    each(Pace.all),
  )
}

test "saving changes nothing, and the same moment gives the same save" (steps: List<Step>) {
  var world = World.after(steps)
  before = (world.ann.save(), world.server.save())
  expect (world.ann.save(), world.server.save()) == before
  expect before.0.working == world.ann.value and before.1.working == world.server.value
  var plain = World.after(steps)
  expect world.trips(3, :peer_first) == plain.trips(3, :peer_first)
}
