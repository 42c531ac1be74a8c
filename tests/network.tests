// A hub and three peers that all edit at once, over a bad network.
//
// Each edit adds 1 to a tally that no other edit touches, and whose name starts with its author's.
// So a tally of 2 was applied twice, and one that's missing was lost. Titles are named in the same
// way, and can conflict. A Ledger checks each report against what the other end did.

import shadowsync { ToHub, ToPeer }
import ./board { Board, Change }
import ./ends { Client, Server, new_client, new_server }
import ./ledger { Ledger }
import ./random_network { Apps, Deed, Network, expect_nothing_twice }
import ./transport { relayed }

type Fault = damage_to_hub | damage_to_peer | restart_hub | restart_peer | remove_peer

type Member {
  client: Client,
  resyncs: Int = 0,
  ledger: Ledger = Ledger.new(),
  // The titles that this peer's user has set, which the hub hasn't applied and nobody has reported.
  open_titles: Set<Text> = Set(),
}

type World {
  server: Server,
  members: List<Member>,
  // Whether a relay sorts the keys of each message's JSON.
  has_relay: Bool = false,
  // Whether the ends only send on a yes.
  is_quiet: Bool = false,
  edit_count: Int = 0,
  // The tallies that have to be on every board in the end.
  owed: Set<Text> = Set(),
  // The peers' titles that the hub has applied.
  titles: Set<Text> = Set(),
  alarms: Int = 0,
  unconfirmed: Int = 0,
}

fn World.new() -> World {
  members = ["ann", "bo", "cy"].map(name => Member { client: new_client(name) })
  World { server: new_server(), members }
}

fn World.new_name(edit self, author: Str) -> Text {
  @edit_count += 1
  "{author} {@edit_count}"
}

World is Apps {
  Request = ToHub<Change>
  Answer = ToPeer<Board, Change>
  Event = Fault

  fn perform(edit self, deed: Deed, who: Size) {
    author: Text = if deed is :edit_hub | :retitle_hub { "hub" } else { @members[who].client.name }
    name = @new_name(author)
    match deed {
      :edit_peer => @members[who].client.value.add(name, 1)
      :edit_hub => @server.value.add(name, 1)
      :retitle_peer => @members[who].retitle(name)
      :retitle_hub => @server.value.title = name
    }

    if deed is :edit_peer | :edit_hub { _ = @owed.add(name) }
  }

  fn undergo(edit self, fault: Fault, who: Size, edit network: Network<World>) {
    name = copy @members[who].client.name
    match fault {
      :damage_to_hub => if network.pick_request(who) is :update(session, update) {
        var damaged = update
        damaged.edits.push(:add("damage", 2))
        @hub_receives(who, :update(session, damaged))
      }
      :damage_to_peer => if network.pick_answer(who) is :update(session, update) {
        var damaged = update
        damaged.edits.push(:add("damage", 2))
        @peer_receives(who, :update(session, damaged))
      }
      :restart_hub => {
        @server.start_afresh()
        for edit member in @members { member.ledger.hub_forgot() }
      }
      :restart_peer => {
        // The app loses its working copy, and with it whatever the hub doesn't have yet.
        @owed.retain(tally => not tally.starts_with(name) or @server.value.tallies.has(tally))
        @members[who].client = new_client(name)
        @members[who].open_titles.clear()
        @members[who].ledger.peer_restarted()
      }
      :remove_peer => {
        @server.hub.remove(name)
        @members[who].ledger.hub_forgot()
      }
    }
  }

  fn peer_sends(edit self, who: Size) -> ToHub<Change>? {
    if @is_quiet and not @members[who].client.needs_to_send() { return none }
    @members[who].send()
  }

  fn hub_sends(edit self, who: Size) -> ToPeer<Board, Change>? {
    if not @is_quiet { return @send_to(who) }
    if not @server.needs_to_send(@members[who].client.name) { return none }
    @send_to(who) else panic("the hub has a message whenever it says yes")
  }

  fn hub_receives(edit self, who: Size, sent: ToHub<Change>) {
    message = if @has_relay { relayed(sent) } else { sent }
    edit member = @members[who]
    before = copy @server.value
    outcome = @server.receive(member.client.name, message)
    expect @server.hub.peers().has(member.client.name)
    if outcome is :out_of_step | :unknown_session { @alarms += 1 }
    if outcome is :merged(report) {
      expect report.applied.all(change => is_by(member.client.name, change))
      member.ledger.hub_merged(message, report, before, @server.value)
      member.close_titles(report.applied)
      for title in titles_in(report.applied) { expect @titles.add(title) }
    } else {
      expect @server.value == before
    }
  }

  fn peer_receives(edit self, who: Size, sent: ToPeer<Board, Change>) {
    message = if @has_relay { relayed(sent) } else { sent }
    edit member = @members[who]
    before = copy member.client.value
    match member.client.receive(message) {
      :ignored => { expect member.client.value == before }
      :out_of_step => {
        @alarms += 1
        expect member.client.value == before
      }
      :merged(report) => {
        received = report.applied + report.rejected_here
        expect not received.any(change => is_by(member.client.name, change))
        member.ledger.peer_merged(message, report, before, member.client.value)
        member.close_titles(report.rejected_there)
      }
      :resynced(resync) => {
        member.resyncs += 1
        @unconfirmed += resync.unconfirmed.size

        // A batch that never arrived is folded into the later changes, which may overwrite its
        // title.
        for title in titles_in(member.ledger.undelivered()) {
          if title != before.title { _ = member.open_titles.swap_remove(title) }
        }

        member.ledger.peer_resynced(resync)
        expect resync.replaced == before
        expect resync.unsent.all(change => is_by(member.client.name, change))
        expect not titles_in(resync.unsent).any(title => @titles.has(title))
        rejected = member.client.apply(resync.unsent)
        member.close_titles(resync.rejected_there + resync.unconfirmed + rejected)
        for change in resync.unconfirmed {
          if change is :add(tally, _) and not @server.value.tallies.has(tally) {
            _ = @owed.swap_remove(tally)
          }
        }
      }
    }
  }

  fn expect_sound(self) { expect_nothing_twice(@boards()) }
}

fn Member.retitle(edit self, title: Str) {
  // A title that was never sent is its author's to overwrite.
  if not @ledger.is_in_flight(@client.value.title) {
    _ = @open_titles.swap_remove(@client.value.title)
  }

  @client.value.title = title
  _ = @open_titles.add(title)
}

fn Member.close_titles(edit self, changes: [Change]) {
  for title in titles_in(changes) { _ = @open_titles.swap_remove(title) }
}

fn Member.send(edit self) -> ToHub<Change> {
  message = @client.send()
  if message is :update(_, update) {
    expect update.edits.all(change => is_by(@client.name, change))
  }

  @ledger.peer_sent(message)
  message
}

fn World.send_to(edit self, who: Size) -> ToPeer<Board, Change>? {
  edit member = @members[who]
  listings = @server.hub.peers().count(name => name == member.client.name)
  answer = @server.hub.send(member.client.name, @server.value)
  expect listings == if answer is none { 0 } else { 1 }
  message = try answer
  if message is :update(_, update) {
    expect not update.edits.any(change => is_by(member.client.name, change))
  }

  member.ledger.hub_sent(message)
  message
}

fn is_by(author: Str, change: Change) -> Bool {
  match change {
    :add(name, _) | :retitle(_, name) => name.starts_with(author)
  }
}

fn titles_in(changes: [Change]) -> List<Text> {
  changes.filter_map(change => if change is :retitle(_, title) { title } else { none })
}

fn World.boards(self) -> List<Board> {
  @members.map(member => member.client.value) + [@server.value]
}

// Takes random steps, of which some are faults if any are given. Then it lets a few round trips
// through for everyone, which has to be enough.
fn World.play(edit self, seed: u32, faults: [Fault]) {
  var network = Network<World>.new(seed, @members.size)
  network.wander(edit self, 600, faults, event_rate: 0.05, trip_rate: 0.0)
  network.rounds(edit self, 8)
  @expect_sound()
  expect @boards().all(board => board == @server.value)
  expect @owed.all(tally => @server.value.tallies.has(tally))
  expect @members.all(member => member.open_titles.is_empty())
  expect @members.all(member => member.client.peer.is_settled(member.client.value))
  expect not @members.any(member => member.client.needs_to_send())
  expect not @members.any(member => @server.needs_to_send(member.client.name))
}

test "a bad network alone loses nothing, repeats nothing and causes no resync" (seed: u32) {
  var world = World()
  world.play(seed, [])
  expect world.alarms == 0
  for member in world.members {
    expect member.resyncs == 1
    expect member.ledger.is_all_told()
  }
}

test "a relay that sorts keys causes no resync" (seed: u32) {
  var world = World()
  world.has_relay = true
  for name in ["hub tea", "hub jam"] { world.server.value.add(name, 1) }
  world.play(seed, [])
  expect world.alarms == 0 and world.members.all(member => member.resyncs == 1)
}

test "resyncs with a hub that stays up lose nothing and repeat nothing" (seed: u32) {
  var world = World()
  world.play(seed, [:damage_to_hub, :damage_to_peer])
  expect world.unconfirmed == 0
}

test "peers that restart leave nothing unconfirmed while the hub stays up" (seed: u32) {
  var world = World()
  world.play(seed, [:damage_to_hub, :damage_to_peer, :restart_peer])
  expect world.unconfirmed == 0
}

test "restarts repeat nothing, and lose only what's reported as unconfirmed" (seed: u32) {
  var world = World()
  world.play(seed, Fault.all)
}

test "ends that only send on a yes are told everything, with no resync" (seed: u32) {
  var world = World()
  world.is_quiet = true
  world.play(seed, [])
  expect world.alarms == 0
  expect world.members.all(member => member.resyncs == 1 and member.ledger.is_all_told())
}

test "they lose nothing to damage, or to peers that restart" (seed: u32) {
  var world = World()
  world.is_quiet = true
  world.play(seed, [:damage_to_hub, :damage_to_peer, :restart_peer])
  expect world.unconfirmed == 0
}
