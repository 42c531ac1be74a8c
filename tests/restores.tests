// A hub and two peers that are saved and restored at random, over a network that keeps every
// message from every run. As in network.tests, each edit adds 1 to a tally of its own, so one
// that's applied twice shows. Half the worlds have no checksum, which leaves it to the protocol to
// notice a restore.

import random { Rng }
import shadowsync { Differ, HubSave, PeerSave, Resync, ToHub, ToPeer }
import ./board { Board, Change, differ, no_checksum }
import ./ends { Client, Server }
import ./transport { damaged_request, relayed }

type Action =
  | edit_peer
  | edit_hub
  | retitle_peer
  | retitle_hub
  | peer_sends
  | hub_sends
  | to_hub
  | to_peer

type Event =
  | save_peer
  | save_hub
  | restore_peer
  | restore_hub
  | damage
  | remove_peer
  | new_peer
  | new_hub

type Tallies = Set<Text>

// A message from the hub, and the tallies that it had by then, which the message acknowledges.
data Answer { message: ToPeer<Board, Change>, tallies: Tallies }

data Backup { save: PeerSave<Board, Change>, open: Tallies }

type Member {
  client: Client,
  to_hub: List<ToHub<Change>> = [],
  to_peer: List<Answer> = [],
  backups: List<Backup> = [],
  // This peer's own tallies, that it hasn't been told are acknowledged or unconfirmed.
  open: Tallies = Set(),
  // Those that were added since it was last restored.
  fresh: Tallies = Set(),
}

type World {
  rng: Rng,
  server: Server,
  members: List<Member>,
  backups: List<HubSave<Text, Board, Change>> = [],
  // Whether the apps save when the README says to, and only restore their latest save.
  is_careful: Bool = false,
  edit_count: Int = 0,
  snapshots: Int = 0,
  unconfirmed: Int = 0,
  // How many of those were fresh.
  fresh_unconfirmed: Int = 0,
}

fn World.new(seed: u32) -> World {
  own = if seed % 2 == 0 { differ() } else { Differ { ..differ(), checksum: no_checksum } }
  members = ["ann", "bo"].map(name => Member { client: Client(name, own, Board {}) })
  server = Server(own, Board {})
  World { rng: random.new(seed), server, members }
}

// Returns a world whose peers have joined, and whose apps are careful.
fn World.careful(seed: u32) -> World {
  var world = World(seed)
  world.is_careful = true
  for who in 0..world.members.size {
    for _ in 0..2 { world.round_trip(who) }
  }

  world.snapshots = 0
  world
}

// Mostly picks a recent message or save, so that the ends make progress.
fn World.pick(edit self, count: Size) -> Size? {
  if count == 0 { return none }
  count - 1 - @rng.below(if @rng.chance(0.8) { 1 } else { count })
}

fn World.act(edit self, action: Action, who: Size) {
  @edit_count += 1
  name = "edit {@edit_count}"
  match action {
    :edit_peer => {
      edit member = @members[who]
      member.client.value.add(name, 1)
      _ = member.open.add(name)
      _ = member.fresh.add(name)
    }
    :edit_hub => @server.value.add(name, 1)
    :retitle_peer => @members[who].client.value.title = name
    :retitle_hub => @server.value.title = name
    :peer_sends => {
      message = @members[who].client.send()
      @members[who].to_hub.push(message)
    }
    :hub_sends => if @server.hub.send(@members[who].client.name, @server.value) is some(message) {
      if message is :snapshot(_) and not @is_repeat(who, message) { @snapshots += 1 }
      @members[who].to_peer.push(Answer { message, tallies: tallies_on(@server.value) })
    }
    :to_hub => if @pick(@members[who].to_hub.size) is some(at) { @deliver_to_hub(who, at) }
    :to_peer => if @pick(@members[who].to_peer.size) is some(at) { @deliver_to_peer(who, at) }
  }

  if not @is_careful { return }
  if action is :edit_peer | :retitle_peer | :peer_sends { @undergo(:save_peer, who) }
  if action is :edit_hub | :retitle_hub | :hub_sends { @undergo(:save_hub, who) }
}

// A late request can draw a snapshot again, with or without a restore.
fn World.is_repeat(self, who: Size, message: ToPeer<Board, Change>) -> Bool {
  @members[who].to_peer.any(answer => answer.message == message)
}

fn World.undergo(edit self, event: Event, who: Size) {
  name = copy @members[who].client.name
  match event {
    :save_peer => {
      edit member = @members[who]
      if @is_careful { member.backups.clear() }
      member.backups.push(Backup { save: member.client.save(), open: member.open })
    }
    :save_hub => {
      if @is_careful { @backups.clear() }
      @backups.push(@server.save())
    }
    :restore_peer => if @pick(@members[who].backups.size) is some(at) {
      edit member = @members[who]
      member.backups.truncate(at + 1)
      member.client.restore(relayed(member.backups[at].save))
      member.open = member.backups[at].open
      member.fresh.clear()
    }
    :restore_hub => if @pick(@backups.size) is some(at) {
      @backups.truncate(at + 1)
      @server.restore(relayed(@backups[at]))
    }
    :damage => if edit @members[who].to_hub.last() is some(message) and message is :update(_, _) {
      // Both the damaged message and a sound one can arrive.
      message = damaged_request(message)
      @deliver_to_hub(who, @members[who].to_hub.size - 1)
      @act(:peer_sends, who)
    }
    :remove_peer => @server.hub.remove(name)
    :new_peer => {
      @members[who].client = Client(name, @server.differ, Board {})
      @members[who].open.clear()
    }
    :new_hub => @server.start_afresh()
  }
}

fn World.deliver_to_hub(edit self, who: Size, at: Size) {
  before = tallies_on(@server.value)
  _ = @server.receive(@members[who].client.name, relayed(@members[who].to_hub[at]))
  expect tallies_on(@server.value).has_all(before)
}

fn World.deliver_to_peer(edit self, who: Size, at: Size) {
  answer = copy @members[who].to_peer[at]
  match @members[who].client.receive(relayed(answer.message)) {
    :ignored | :out_of_step => return
    :merged(_) => {}
    :resynced(resync) => @take_back(who, resync)
  }

  edit member = @members[who]
  member.open.retain(tally => not answer.tallies.has(tally))
  expect tallies_on(member.client.value).has_all(member.open)
}

fn World.take_back(edit self, who: Size, resync: Resync<Board, Change>) {
  edit member = @members[who]
  _ = member.client.apply(resync.unsent)
  for change in resync.unconfirmed {
    @unconfirmed += 1
    :add(tally, _) = change else continue
    _ = member.open.swap_remove(tally)
    if member.fresh.has(tally) { @fresh_unconfirmed += 1 }
  }
}

fn tallies_on(board: Board) -> Tallies { Set.of(board.tallies.keys()) }

fn World.round_trip(edit self, who: Size) {
  @peer_speaks(who)
  @hub_speaks(who)
}

fn World.peer_speaks(edit self, who: Size) {
  @act(:peer_sends, who)
  @deliver_to_hub(who, @members[who].to_hub.size - 1)
}

fn World.hub_speaks(edit self, who: Size) {
  @act(:hub_sends, who)
  @deliver_to_peer(who, @members[who].to_peer.size - 1)
}

fn World.expect_nothing_twice(self) {
  boards = @members.map(member => member.client.value) + [@server.value]
  expect boards.all(board => board.tallies.all((_, tally) => tally == 1))
}

fn World.wander(edit self, steps: Int, events: [Event]) {
  traffic: List<Action> = [:peer_sends, :hub_sends, :to_hub, :to_peer]
  actions = Action.all + traffic + traffic
  rate = [0.05, 0.15, 0.4][@rng.below(3)]
  for _ in 0..steps {
    who = @rng.below(@members.size)
    if @rng.chance(rate) {
      @undergo(events[@rng.below(events.size)], who)
    } else if @rng.chance(0.25) {
      @round_trip(who)
    } else {
      @act(actions[@rng.below(actions.size)], who)
    }

    @expect_nothing_twice()
    expect @members.all(
      member => @is_talking(member)
        or member.client.value == @server.value
        or not @remembers(member)
    )
  }
}

fn World.remembers(self, member: Member) -> Bool { @server.hub.peers().has(member.client.name) }

fn World.is_talking(self, member: Member) -> Bool {
  member.client.needs_to_send() or @server.needs_to_send(member.client.name)
}

// Takes random steps, and then lets a few round trips through for everyone, which has to be enough.
fn World.run(edit self, events: [Event]) {
  @wander(300, events)
  for _ in 0..7 {
    for who in 0..@members.size { @round_trip(who) }
  }

  @expect_level()
}

// Takes a few random steps at a time, since more edits would wake ends that were wrongly silent.
// After each spell, the ends only send on a yes, except for the README's one round trip.
fn World.run_quietly(edit self, events: [Event]) {
  for _ in 0..25 {
    @wander(@rng.below(16), events)
    for who in 0..@members.size {
      if not @remembers(@members[who]) { @round_trip(who) }
    }

    for _ in 0..9 {
      for who in 0..@members.size {
        if @members[who].client.needs_to_send() { @peer_speaks(who) }
        if @server.needs_to_send(@members[who].client.name) { @hub_speaks(who) }
      }
    }

    expect not @members.any(member => @is_talking(member))
    @expect_level()
  }
}

fn World.expect_level(self) {
  @expect_nothing_twice()
  for member in @members {
    expect member.client.value == @server.value
    expect member.client.peer.is_settled(member.client.value)
    expect member.open.is_empty()
  }
}

test "any saves, restored in any way, repeat nothing and lose nothing silently" (seed: u32) {
  var world = World(seed)
  world.run(Event.all + [:save_peer, :save_hub, :restore_peer, :restore_hub])
}

test "nor do they if the hub never forgets a peer" (seed: u32) {
  var world = World(seed)
  world.run([:save_peer, :save_hub, :restore_peer, :restore_hub])
}

test "a change made after restoring is never unconfirmed while the hub stays up" (seed: u32) {
  var world = World(seed)
  world.run([:save_peer, :save_peer, :restore_peer, :restore_peer, :damage])
  expect world.fresh_unconfirmed == 0
}

test "apps that save as the README says can crash at any time with no resync" (seed: u32) {
  var world = World.careful(seed)
  world.run([:restore_peer, :restore_hub])
  expect world.snapshots == 0
}

test "they have nothing unconfirmed, even if they crash during resyncs" (seed: u32) {
  var world = World.careful(seed)
  world.run([:restore_peer, :restore_hub, :damage])
  expect world.unconfirmed == 0
}

test "ends that only send on a yes come level and fall silent, whatever went before" (seed: u32) {
  var world = World(seed)
  world.run_quietly(Event.all + [:save_peer, :save_hub, :restore_peer, :restore_hub])
}

test "they can skip the saves that go with sending, and still crash with no resync" (seed: u32) {
  var world = World.careful(seed)
  world.run_quietly([:restore_peer, :restore_hub])
  expect world.snapshots == 0
}
