// A hub and two peers that are saved and restored at random, over a network that keeps every
// message from every run. As in network.tests, each edit adds 1 to a tally of its own, so one
// that's applied twice shows. Half the worlds have no checksum, which leaves it to the protocol to
// notice a restore.

import shadowsync { Differ, HubSave, PeerSave, Resync, ToHub, ToPeer }
import ./board { Board, Change, differ, no_checksum }
import ./ends { Client, Server }
import ./random_network { Apps, Deed, Network, expect_nothing_twice }
import ./transport { damaged_request, relayed }

type Incident =
  | save_peer
  | save_hub
  | restore_peer
  | restore_hub
  | damage
  | remove_peer
  | new_peer
  | new_hub

type Tallies = Set<Text>

// A message from the hub, and the tallies that it had by then, which the message acknowledges.
data HubMessage { message: ToPeer<Board, Change>, tallies: Tallies }

data Backup { save: PeerSave<Board, Change>, open: Tallies }

type Member {
  client: Client,
  backups: List<Backup> = [],
  // The different snapshots that it has been sent. A late request can draw one again, with or
  // without a restore.
  snapshots: List<ToPeer<Board, Change>> = [],
  // This peer's own tallies, that it hasn't been told are acknowledged or unconfirmed.
  open: Tallies = Set(),
  // Those that were added since it was last restored.
  fresh: Tallies = Set(),
}

// Careful apps join before anything else happens, save when docs/saving.md says to, and only
// restore their latest save.
type Habit = careless | careful

type World {
  habit: Habit,
  server: Server,
  members: List<Member>,
  backups: List<HubSave<Text, Board, Change>> = [],
  edit_count: Int = 0,
  // How many different snapshots have been sent since careful apps joined.
  snapshots: Int = 0,
  unconfirmed: Int = 0,
  // How many of those were fresh.
  fresh_unconfirmed: Int = 0,
}

World is Apps {
  Request = ToHub<Change>
  Answer = HubMessage
  Event = Incident

  fn perform(edit self, deed: Deed, who: Size) {
    @edit_count += 1
    name = "edit {@edit_count}"
    match deed {
      :edit_peer => {
        edit member = @members[who]
        member.client.value.add(name, 1)
        _ = member.open.add(name)
        _ = member.fresh.add(name)
      }
      :edit_hub => @server.value.add(name, 1)
      :retitle_peer => @members[who].client.value.title = name
      :retitle_hub => @server.value.title = name
    }

    if @habit == :careless { return }
    if deed is :edit_peer | :retitle_peer { @save_peer(who) } else { @save_hub() }
  }

  fn undergo(edit self, incident: Incident, who: Size, edit network: Network<World>) {
    name = copy @members[who].client.name
    match incident {
      :save_peer => @save_peer(who)
      :save_hub => @save_hub()
      :restore_peer => if network.pick(@members[who].backups.size) is some(at) {
        edit member = @members[who]
        member.backups.truncate(at + 1)
        member.client.restore(relayed(member.backups[at].save))
        member.open = member.backups[at].open
        member.fresh.clear()
      }
      :restore_hub => if network.pick(@backups.size) is some(at) {
        @backups.truncate(at + 1)
        @server.restore(relayed(@backups[at]))
      }
      :damage => if edit network.to_hub[who].last() is some(request) and request is :update(_, _) {
        // Both the damaged message and a sound one can arrive.
        request = damaged_request(request)
        @hub_receives(who, request)
        _ = network.post_request(edit self, who)
      }
      :remove_peer => @server.hub.remove(name)
      :new_peer => {
        @members[who].client = Client(name, @server.differ, Board {})
        @members[who].open.clear()
      }
      :new_hub => @server.start_afresh()
    }
  }

  fn peer_sends(edit self, who: Size) -> ToHub<Change>? {
    request = @members[who].client.send()
    if @habit == :careful { @save_peer(who) }
    request
  }

  fn hub_sends(edit self, who: Size) -> HubMessage? {
    answer = @server.hub.send(@members[who].client.name, @server.value)
    if @habit == :careful { @save_hub() }
    message = try answer
    if message is :snapshot(_) and not @members[who].snapshots.has(message) {
      @members[who].snapshots.push(message)
      @snapshots += 1
    }

    HubMessage { message, tallies: tallies_on(@server.value) }
  }

  fn hub_receives(edit self, who: Size, request: ToHub<Change>) {
    before = tallies_on(@server.value)
    _ = @server.receive(@members[who].client.name, relayed(request))
    expect tallies_on(@server.value).has_all(before)
  }

  fn peer_receives(edit self, who: Size, answer: HubMessage) {
    match @members[who].client.receive(relayed(answer.message)) {
      :ignored | :out_of_step => return
      :merged(_) => {}
      :resynced(resync) => @take_back(who, resync)
    }

    edit member = @members[who]
    member.open.retain(tally => not answer.tallies.has(tally))
    expect tallies_on(member.client.value).has_all(member.open)
  }

  fn expect_sound(self) {
    expect_nothing_twice(@members.map(member => member.client.value) + [@server.value])
    expect @members.all(
      member => @is_talking(member)
        or member.client.value == @server.value
        or not @remembers(member)
    )
  }
}

fn World.save_peer(edit self, who: Size) {
  edit member = @members[who]
  if @habit == :careful { member.backups.clear() }
  member.backups.push(Backup { save: member.client.save(), open: member.open })
}

fn World.save_hub(edit self) {
  if @habit == :careful { @backups.clear() }
  @backups.push(@server.save())
}

fn World.take_back(edit self, who: Size, resync: Resync<Board, Change>) {
  edit member = @members[who]
  _ = member.client.apply(resync.unsent)
  for change in resync.unconfirmed {
    @unconfirmed += 1
    :add(tally, _) = change else continue
    _ = member.open.swap_remove(tally)
    if member.fresh.has(tally) { @fresh_unconfirmed += 1 }
  }
}

fn tallies_on(board: Board) -> Tallies { Set.of(board.tallies.keys()) }

fn World.remembers(self, member: Member) -> Bool { @server.hub.peers().has(member.client.name) }

fn World.is_talking(self, member: Member) -> Bool {
  member.client.needs_to_send() or @server.needs_to_send(member.client.name)
}

fn World.expect_level(self) {
  @expect_sound()
  for member in @members {
    expect member.client.value == @server.value
    expect member.client.peer.is_settled(member.client.value)
    expect member.open.is_empty()
  }
}

fn start(seed: u32, habit: Habit) -> (World, Network<World>) {
  own = if seed % 2 == 0 { differ() } else { Differ { ..differ(), checksum: no_checksum } }
  members = ["ann", "bo"].map(name => Member { client: Client(name, own, Board {}) })
  var network = Network<World>.new(seed, members.size)
  var world = World { habit, server: Server(own, Board {}), members }
  if habit == :careful {
    network.rounds(edit world, 2)
    world.snapshots = 0
  }

  (world, network)
}

fn wander(edit world: World, edit network: Network<World>, steps: Int, incidents: [Incident]) {
  event_rate = [0.05, 0.15, 0.4][network.rng.below(3)]
  network.wander(edit world, steps, incidents, event_rate, trip_rate: 0.25)
}

// Takes random steps, and then lets a few round trips through for everyone, which has to be enough.
fn play(seed: u32, habit: Habit, incidents: [Incident]) -> World {
  var (world, network) = start(seed, habit)
  wander(edit world, edit network, 300, incidents)
  network.rounds(edit world, 7)
  world.expect_level()
  world
}

// Takes a few random steps at a time, since more edits would wake ends that were wrongly silent.
// After each spell, the ends only send on a yes, except for the one round trip in
// docs/staying-quiet.md.
fn play_quietly(seed: u32, habit: Habit, incidents: [Incident]) -> World {
  var (world, network) = start(seed, habit)
  for _ in 0..25 {
    steps = network.rng.below(16)
    wander(edit world, edit network, steps, incidents)
    for who in 0..world.members.size {
      if not world.remembers(world.members[who]) { network.round_trip(edit world, who) }
    }

    for _ in 0..9 {
      for who in 0..world.members.size {
        name = copy world.members[who].client.name
        if world.members[who].client.needs_to_send() { network.peer_speaks(edit world, who) }
        if world.server.needs_to_send(name) { network.hub_speaks(edit world, who) }
      }
    }

    expect not world.members.any(member => world.is_talking(member))
    world.expect_level()
  }

  world
}

test "any saves, restored in any way, repeat nothing and lose nothing silently" (seed: u32) {
  _ = play(seed, :careless, Incident.all + [:save_peer, :save_hub, :restore_peer, :restore_hub])
}

test "nor do they if the hub never forgets a peer" (seed: u32) {
  _ = play(seed, :careless, [:save_peer, :save_hub, :restore_peer, :restore_hub])
}

test "a change made after restoring is never unconfirmed while the hub stays up" (seed: u32) {
  world = play(seed, :careless, [:save_peer, :save_peer, :restore_peer, :restore_peer, :damage])
  expect world.fresh_unconfirmed == 0
}

test "apps that save as the docs say can crash at any time with no resync" (seed: u32) {
  expect play(seed, :careful, [:restore_peer, :restore_hub]).snapshots == 0
}

test "they have nothing unconfirmed, even if they crash during resyncs" (seed: u32) {
  expect play(seed, :careful, [:restore_peer, :restore_hub, :damage]).unconfirmed == 0
}

test "ends that only send on a yes come level and fall silent, whatever went before" (seed: u32) {
  _ = play_quietly(
    seed,
    :careless,
    Incident.all + [:save_peer, :save_hub, :restore_peer, :restore_hub],
  )
}

test "they can skip the saves that go with sending, and still crash with no resync" (seed: u32) {
  expect play_quietly(seed, :careful, [:restore_peer, :restore_hub]).snapshots == 0
}
