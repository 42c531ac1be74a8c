// Proves that a Peer and a Hub account for every edit through conflicts and resyncs, when the app
// applies `unsent` again as the README tells it to.

part resyncs_invariant

import ../shadowsync { Differ, Hub, Id, Peer, Session, Snapshot, ToHub, ToPeer, Update }
import ../src/link { Link }
import ./counters { Difference, Presses, checksum, is_size }

// An edit adds to the counts, so one that's applied twice or echoed makes a count too high. The
// peer's presses conflict with any of the hub's that it hadn't seen.
pub data Gain { peer: Difference, hub: Difference, seen: Size }

pub type Name = ours | other(Int)

// An end may receive any message that the other has ever sent, in any order and any number of
// times.
pub type Step =
  | peer_presses
  | hub_presses
  | peer_sends
  | hub_sends
  | to_hub(which: Size)
  | to_peer(which: Size)
  | other_peer(name: Int, Traffic)
  | fault(Fault)

// What the hub does for other peers, whose edits would count as the hub's presses.
pub type Traffic = receive(ToHub<Gain>) | send | remove

pub type Fault =
  // The message arrives with another checksum, as if the shadows disagreed.
  | damaged_to_hub(which: Size, checksum: u32)
  | damaged_to_peer(which: Size, checksum: u32)
  // A request from another run of the peer, or an update from a session that's over.
  | stray(ToHub<Gain>)
  | remove_peer
  | restart_hub

// How many of the peer's presses its app has been told of, and in what way.
pub data Told { rejected: Int = 0, unconfirmed: Int = 0, echoed: Int = 0 }

// `resyncs` counts the snapshots that the peer has taken, including its first.
pub data View { at_peer: Presses, at_hub: Presses, told: Told, resyncs: Int }

// How things stand after the steps, and again after four round trips in which nothing goes wrong.
pub data FinalViews {
  now: View,
  settled: View,
  // Whether neither end needed to send after the steps, and whether the hub then listed the peer.
  is_silent: Bool,
  is_listed: Bool,
}

// Takes the steps in order. Returns none if an end fails.
pub fn play(steps: [Step]) -> FinalViews? {
  spec by_peer = steps.count(step => step is :peer_presses)
  spec by_hub = steps.count(step => step is :hub_presses)
  spec forgettings = steps.count(step => step is :fault(:remove_peer | :restart_hub))
  spec faults = steps.count(step => step is :fault(_))

  claim result is not none

  // No press is applied twice or echoed, and the hub has none that was reported as rejected.
  claim if result is some(views) {
    views.now.at_hub.peer + views.now.told.rejected <= by_peer
      and views.now.at_hub.hub == by_hub
      and views.now.at_peer.peer <= by_peer
      and views.now.at_peer.hub <= by_hub
      and views.now.told.echoed == 0
  }

  // The ends can always catch up. Then they have each press that wasn't reported, exactly once.
  claim if result is some(FinalViews { settled, .. }) {
    kept = by_peer - settled.told.rejected
    settled.at_peer == settled.at_hub
      and settled.at_hub.hub == by_hub
      and kept - settled.told.unconfirmed <= settled.at_hub.peer <= kept
      and settled.told.echoed == 0
  }

  // Only a hub that has forgotten the peer leaves it in doubt.
  claim if result is some(views) and forgettings == 0 {
    views.now.told.unconfirmed == 0 and views.settled.told.unconfirmed == 0
  }

  // A bad network alone never causes a resync.
  claim if result is some(views) and faults == 0 { views.settled.resyncs == 1 }

  // The ends are never silent with different copies, unless the hub has no record of the peer.
  claim if result is some(views) and views.is_silent and (views.is_listed or forgettings == 0) {
    views.now.at_peer == views.now.at_hub
  }

  var world = World.new()
  for done, step in steps {
    // The prover can find this one, but it's what the whole proof rests on.
    invariant world.is_sound()
    invariant world.pressed == steps[..done].count(each_step => each_step is :peer_presses)
    invariant world.at_hub.hub == steps[..done].count(each_step => each_step is :hub_presses)
    invariant world.has_forgotten
      == (steps[..done].count(each_step => each_step is :fault(:remove_peer | :restart_hub)) > 0)
    invariant world.has_suffered == (steps[..done].count(each_step => each_step is :fault(_)) > 0)

    if not world.take_step(step) { return none }
  }

  now = world.view()
  is_silent = world.is_silent()
  is_listed = world.hub.peers().has(:ours)
  for trips in 0..4 {
    invariant world.is_sound() and world.trips_needed() <= 4 - trips

    // Nobody presses while the ends catch up.
    invariant world.pressed == by_peer and world.at_hub.hub == by_hub

    if not world.round_trip() { return none }
  }

  FinalViews { now, settled: world.view(), is_silent, is_listed }
}

fn diff(before: Presses, after: Presses) -> List<Gain> {
  if before == after { return [] }
  [Gain { peer: after.peer - before.peer, hub: after.hub - before.hub, seen: before.hub }]
}

fn patch(edit presses: Presses, gain: Gain) -> Bool {
  if gain.peer > 0 and gain.seen != presses.hub { return false }
  peer = Size.of(presses.peer + gain.peer) else return false
  hub = Size.of(presses.hub + gain.hub) else return false
  presses = Presses { peer, hub }
  true
}

fn differ() -> Differ<Presses, Gain> { Differ { diff, patch, checksum } }

fn peer_presses_in(gains: [Gain]) -> Int { gains.sum(gain => gain.peer) }

type World {
  hub: Hub<Name, Presses, Gain>,
  peer: Peer<Presses, Gain>,
  at_hub: Presses = Presses {},
  at_peer: Presses = Presses {},
  to_hub: List<ToHub<Gain>> = [],
  to_peer: List<ToPeer<Presses, Gain>> = [],
  told: Told = Told {},
  pressed: Size = 0,
  resyncs: Int = 0,
  has_suffered: Bool = false,
  has_forgotten: Bool = false,
  // Each session that the peer has been given, as the hub last had it.
  sessions: Map<Id, Session<Presses, Gain>> = Map(),
}

fn World.new() -> World {
  claim result.is_sound()

  World { hub: Hub.new(differ()), peer: Peer.new(differ(), Presses {}) }
}

fn World.view(self) -> View {
  View { at_peer: @at_peer, at_hub: @at_hub, told: @told, resyncs: @resyncs }
}

fn World.is_silent(self) -> Bool {
  proved require @is_sound()
  claim if result and (@hub.peers().has(:ours) or not @has_forgotten) { @at_peer == @at_hub }

  not @peer.needs_to_send(@at_peer) and not @hub.needs_to_send(:ours, @at_hub)
}

fn World.take_step(edit self, step: Step) -> Bool {
  proved require @is_sound()

  claim result and @is_sound()
  claim @pressed == old @pressed + if step is :peer_presses { 1 } else { 0 }
  claim @at_hub.hub == old @at_hub.hub + if step is :hub_presses { 1 } else { 0 }
  claim @has_forgotten == (old @has_forgotten or step is :fault(:remove_peer | :restart_hub))
  claim @has_suffered == (old @has_suffered or step is :fault(_))

  match step {
    :peer_presses => @peer_presses()
    :hub_presses => @hub_presses()
    :peer_sends => return @peer_sends()
    :hub_sends => return @hub_sends()
    :to_hub(which) => if @to_hub.get(which) is some(message) { @hub_receives(message) }
    :to_peer(which) => if @to_peer.get(which) is some(message) { @peer_receives(message) }
    :other_peer(name, traffic) => @serve_other(:other(name), traffic)
    :fault(fault) => @suffer(fault)
  }

  true
}

fn World.round_trip(edit self) -> Bool {
  proved require @is_sound()

  claim result and @is_sound() and @at_hub.hub == old @at_hub.hub
  claim @trips_needed() <= max((old self).trips_needed() - 1, 0)

  @ask() and @answer()
}

// The peer sends a message, and it arrives.
fn World.ask(edit self) -> Bool {
  proved require @is_sound()

  claim result and @is_sound() and @at_hub.hub == old @at_hub.hub
  claim @is_answer_due()
  claim if (old self).trips_needed() <= 3 { not @hub.resyncs_owed.has(:ours) }
  claim if (old self).trips_needed() <= 2 { @peer.state is :live(_) }
  claim if (old self).trips_needed() <= 1 { @is_hub_idle() }

  if not @peer_sends() { return false }
  @hub_receives(@to_hub[@to_hub.size - 1])
  true
}

// The hub sends a message, and it arrives.
fn World.answer(edit self) -> Bool {
  proved require @is_sound() and @is_answer_due()

  claim result and @is_sound() and @at_hub.hub == old @at_hub.hub
  claim @trips_needed() <= 3
  claim if not (old @hub.resyncs_owed).has(:ours) {
    @trips_needed()
      <= if old @peer.state is :joining(_) { 2 } else if (old self).is_hub_idle() { 0 } else { 1 }
  }

  if not @hub_sends() { return false }
  @peer_receives(@to_peer[@to_peer.size - 1])
  true
}

fn World.peer_presses(edit self) {
  proved require @is_sound()
  claim @is_sound()

  @at_peer.peer += 1
  @pressed += 1
}

fn World.hub_presses(edit self) {
  proved require @is_sound()
  claim @is_sound()

  @at_hub.hub += 1
}

fn World.peer_sends(edit self) -> Bool {
  proved require @is_sound()
  claim result and @is_sound()
  claim @to_hub.last() is some(sent) and @is_peers_latest(sent)
  claim @peer.state == old @peer.state and @peer.link.version == old @peer.link.version
  claim if @peer.state is :live(_) and old @peer.link.in_flight is none {
    @peer.link.latest_shadow().value == @at_peer
  }

  proof effect_of(@peer.link.agreed.value, diff(@peer.link.agreed.value, @at_peer))
  message = @peer.send(@at_peer) catch _ { return false }
  @to_hub.push(message)
  true
}

fn World.hub_sends(edit self) -> Bool {
  proved require @is_sound()
  claim result and @is_sound() and not @hub.resyncs_owed.has(:ours)
  claim if (old self).is_answer_due() {
    @to_peer.last() is some(sent)
      and if (old @hub.resyncs_owed).get(:ours) is some(id) {
        sent is :resync(asked) and asked == id
      } else {
        @is_hubs_latest(sent)
      }
  }

  claim every id: Id { @is_open(id) == (old self).is_open(id) }
  claim if (old self).is_hub_idle()
      and not (old @hub.resyncs_owed).has(:ours)
      and (old self).is_answer_due()
      and @peer.state is :live(id) {
    @sessions[id].link.latest_shadow().value == @at_hub
      and @sessions[id].link.agreed.value == @at_peer
  }

  spec base = @hub.sessions.get(:ours)?.link.agreed.value else @at_hub
  proof effect_of(base, diff(base, @at_hub))
  spec before = self
  prove if @hub.sessions.get(:ours) is some(open) { is_never_resumed(open) }
  answer = @hub.send(:ours, @at_hub) catch _ { return false }
  prove @hub.next_session == before.hub.next_session
  if answer is some(message) { @to_peer.push(message) }
  @note_session()
  prove @is_peer_sound()
  prove @is_hub_sound()
  prove every key, session in @sessions { session.id == key and @is_session_sound(session) }
  prove every sent in @to_hub { @may_reach_hub(sent) }
  prove every sent in @to_peer { @may_reach_peer(sent) }
  prove @is_accounted_for()
  true
}

fn World.hub_receives(edit self, message: ToHub<Gain>) {
  proved require @is_sound() and @may_reach_hub(message)
  claim @is_sound() and @at_hub.hub == old @at_hub.hub

  match message {
    :join(request) => @hub_receives_request(request)
    :update(id, update) => @hub_receives_update(id, update)
    :resume(_) => panic("only a restore leads to this")
  }
}

fn World.hub_receives_request(edit self, request: Id) {
  proved require @is_sound() and @may_reach_hub(:join(request))
  claim @is_sound() and @at_hub.hub == old @at_hub.hub
  claim if @is_peers_latest(:join(request)) { @is_answer_due() }
  claim if @hub.resyncs_owed.has(:ours) { (old @hub.resyncs_owed).has(:ours) }

  _ = @hub.receive(:ours, edit @at_hub, :join(request))
  @note_session()

  // Taking the invariant in parts keeps the search short.
  prove @is_peer_sound()
  prove @is_hub_sound()
  prove every key, session in @sessions { session.id == key and @is_session_sound(session) }
  prove every sent in @to_hub { @may_reach_hub(sent) }
  prove every sent in @to_peer { @may_reach_peer(sent) }
  prove @is_accounted_for()
}

fn World.hub_receives_update(edit self, id: Id, update: Update<Gain>) {
  proved require @is_sound() and @may_reach_hub(:update(id, update))
  claim @is_sound() and @at_hub.hub == old @at_hub.hub
  claim if @is_peers_latest(:update(id, update)) { @is_answer_due() }
  claim if (old self).is_open(id) {
    @is_open(id)
      and identical(@hub.resyncs_owed, old @hub.resyncs_owed)
      and if update.version_after() > (old @sessions)[id].link.version {
        is_merge((old @sessions)[id].link, @sessions[id].link, @peer.link, update)
      } else {
        identical(@sessions[id].link, (old @sessions)[id].link)
      }
  }

  spec before = self
  proof effect_of(@at_hub, update.edits)
  proof effect_of(@peer.link.agreed.value, update.edits)
  outcome = @hub.receive(:ours, edit @at_hub, :update(id, update))
  @note_session()
  if outcome is not :merged(_) { return }

  spec link = @sessions[id].link
  prove before.peer_session() == id and before.is_open(id) and @is_open(id)
  prove is_merge(before.sessions[id].link, link, @peer.link, update)
  prove @at_hub.hub == before.at_hub.hub
  prove if update.edits.size == 1 and not link.rejected.has(0) {
    @at_hub.peer == before.at_hub.peer + update.edits[0].peer
  } else {
    @at_hub.peer == before.at_hub.peer
  }

  prove @is_peer_sound()
  prove @is_hub_sound()
  prove is_never_resumed(@sessions[id]) and is_well_formed(link)
  prove @sessions[id].id == id and @is_session_sound(@sessions[id])
  prove every key, session in @sessions {
    if key != id {
      before.sessions.get(key) is some(earlier) and identical(earlier, session)
    }
  }

  prove every key, session in @sessions { session.id == key and @is_session_sound(session) }
  prove every sent in @to_hub { @may_reach_hub(sent) }
  prove every sent in @to_peer { @may_reach_peer(sent) }
  prove @is_accounted_for()
  prove if not @has_forgotten { @is_all_remembered() }
}

fn World.note_session(edit self) {
  if @hub.sessions.get(:ours) is some(session) { @sessions[session.id] = session }
}

fn World.peer_receives(edit self, message: ToPeer<Presses, Gain>) {
  proved require @is_sound() and @may_reach_peer(message)
  claim @is_sound()

  match message {
    :snapshot(snapshot) => @peer_receives_snapshot(snapshot)
    :update(id, update) => @peer_receives_update(id, update)
    :resync(_) | :offer(_, _) => _ = @peer.receive(edit @at_peer, message)
  }
}

fn World.peer_receives_update(edit self, id: Id, update: Update<Gain>) {
  proved require @is_sound() and @may_reach_peer(:update(id, update))
  claim @is_sound()
  claim @peer.state == old @peer.state
  claim if (old self).is_hubs_latest(:update(id, update)) {
    far = @sessions[id].link
    @peer.link.in_flight is none
      and @peer.link.version == far.version + (if far.in_flight is none { 0 } else { 1 })
      and @peer.link.agreed.value == far.latest_shadow().value
      and if old @at_peer == far.agreed.value { @at_peer == far.latest_shadow().value }
  }

  spec before = self
  spec far = @sessions[id].link
  proof effect_of(@at_peer, update.edits)
  proof effect_of(far.agreed.value, update.edits)
  :merged(report) = @peer.receive(edit @at_peer, :update(id, update)) else return
  prove before.peer.state == :live(id) and @peer.state == :live(id)
  prove @peer.request == before.peer.request and @peer.joined == before.peer.joined
  prove update.version == far.version and describes(update, far)
  prove is_merge(before.peer.link, @peer.link, far, update)
  @told.rejected += peer_presses_in(report.rejected_there)
  @told.echoed += max(peer_presses_in(report.applied), 0)
  @told.echoed += max(peer_presses_in(report.rejected_here), 0)
  prove @is_peer_sound()
  prove @is_hub_sound()
  prove every key, session in @sessions { session.id == key and @is_session_sound(session) }
  prove every sent in @to_hub { @may_reach_hub(sent) }
  prove @is_accounted_for()
}

// The app applies `unsent` again, and counts what it can only report to its user.
fn World.peer_receives_snapshot(edit self, snapshot: Snapshot<Presses>) {
  proved require @is_sound() and @may_reach_peer(:snapshot(snapshot))
  claim @is_sound()
  claim if (old self).is_hubs_latest(:snapshot(snapshot)) { @peer.state == :live(snapshot.session) }

  :resynced(resync) = @peer.receive(edit @at_peer, :snapshot(snapshot)) else return
  @resyncs += 1
  proof effect_of(@at_peer, resync.unsent)
  rejected = differ().apply(edit @at_peer, resync.unsent)
  @told.rejected += peer_presses_in(resync.rejected_there) + peer_presses_in(rejected)
  @told.unconfirmed += peer_presses_in(resync.unconfirmed)
}

fn World.serve_other(edit self, name: Name, traffic: Traffic) {
  proved require @is_sound() and name != :ours
  claim @is_sound()

  var scratch = copy @at_hub
  match traffic {
    :receive(message) => _ = @hub.receive(name, edit scratch, message)
    :send => _ = @hub.send(name, scratch) catch _ { return }
    :remove => @hub.remove(name)
  }
}

fn World.suffer(edit self, fault: Fault) {
  proved require @is_sound()
  claim @is_sound() and @at_hub.hub == old @at_hub.hub
  claim @has_forgotten == (old @has_forgotten or fault is :remove_peer | :restart_hub)

  @has_suffered = true
  match fault {
    :damaged_to_hub(which, wrong) => @damage_to_hub(which, wrong)
    :damaged_to_peer(which, wrong) => @damage_to_peer(which, wrong)
    :stray(:join(request)) => if request.run != @peer.request.run { @hub_receives_request(request) }
    :stray(:update(id, update)) => if @hub.sessions.get(:ours)?.id != id {
      _ = @hub.receive(:ours, edit @at_hub, :update(id, update))
    }
    :stray(:resume(_)) => {}  // Nobody is restored here.
    :remove_peer => {
      @hub.remove(:ours)
      @has_forgotten = true
    }
    :restart_hub => {
      hub = Hub<Name, Presses, Gain>.new(differ())
      @has_forgotten = true

      // The package relies on never drawing the same random id twice.
      if @sessions.all((id, _) => id.run != hub.next_session.run) { @hub = hub }
    }
  }
}

fn World.damage_to_hub(edit self, which: Size, wrong: u32) {
  proved require @is_sound() and @has_suffered
  claim @is_sound() and @at_hub.hub == old @at_hub.hub

  :update(id, update) = @to_hub.get(which) else return
  if wrong == update.checksum { return }
  proof effect_of(@peer.link.agreed.value, update.edits)
  outcome = @hub.receive(:ours, edit @at_hub, :update(id, Update { ..update, checksum: wrong }))
  prove outcome is not :merged(_)
  @note_session()
}

fn World.damage_to_peer(edit self, which: Size, wrong: u32) {
  proved require @is_sound() and @has_suffered
  claim @is_sound()

  :update(id, update) = @to_peer.get(which) else return
  if wrong == update.checksum { return }
  proof effect_of(@sessions[id].link.agreed.value, update.edits)
  outcome = @peer.receive(edit @at_peer, :update(id, Update { ..update, checksum: wrong }))
  prove outcome is not :merged(_)
}
