// Proves that the two ends of a session keep a pair of counters right, whatever the network does.

import ../shadowsync { sort_out_by_receipt }
import ../src/link { Link, Side, Update }
import ./counters { Gain, Presses, checksum, differ, effect_of }

// An end may receive any update that the other has ever sent, in any order and any number of times.
pub type Step = press | send | receive(which: Size)
pub data Turn { side: Side, step: Step }

pub data FinalCounts {
  at_peer: Presses,
  at_hub: Presses,
  // What the peer would be handed as unsent, if the hub ended the session now.
  handed_back: List<Gain>,
  // The two working copies after two more round trips, in which nothing is lost.
  settled: (Presses, Presses),
}

// Takes the turns in order. Returns none if an end fails, or finds that the shadows disagree.
pub fn play(turns: [Turn]) -> FinalCounts? {
  spec by_peer = presses_in(turns, :peer)
  spec by_hub = presses_in(turns, :hub)

  claim result is not none

  claim if result is some(counts) {
    // Nobody's own edit comes back, and nobody else's is applied twice.
    counts.at_peer.peer == by_peer
      and counts.at_hub.hub == by_hub
      and counts.at_hub.peer <= by_peer
      and counts.at_peer.hub <= by_hub
  }

  // Nothing is lost, and the ends can always catch up.
  claim if result is some(counts) {
    counts.settled.0 == counts.settled.1
      and counts.settled.0.peer == by_peer
      and counts.settled.0.hub == by_hub
  }

  // A resync hands back exactly what the hub lacks.
  claim if result is some(counts) {
    counts.at_hub.peer + counts.handed_back.sum(gain => gain.peer) == by_peer
      and counts.handed_back.all(gain => gain.hub == 0)
  }

  var peer = End(:peer), hub = End(:hub)
  for turn in turns {
    invariant are_in_step(peer, hub) and peer.link.side == :peer

    is_fine = match turn.side {
      :peer => peer.take_step(hub, turn.step)
      :hub => hub.take_step(peer, turn.step)
    }

    if not is_fine { return none }
  }

  at_peer = peer.working
  at_hub = hub.working
  handed_back = sort_out_by_receipt(peer.link, differ(), peer.working, hub.link.receipt()).unsent
  if not (round_trip(edit peer, edit hub) and round_trip(edit peer, edit hub)) { return none }
  FinalCounts { at_peer, at_hub, handed_back, settled: (peer.working, hub.working) }
}

pub spec fn presses_in(turns: [Turn], side: Side) -> Int {
  turns.count(turn => turn.side == side and turn.step == :press)
}

type End { link: Link<Presses, Gain>, working: Presses = Presses {}, sent: List<Update<Gain>> = [] }

fn End.new(side: Side) -> End { End { link: Link.new(side, differ(), Presses {}) } }

// The first round trip delivers the batches that were in flight, and the second delivers the rest.
fn round_trip(edit peer: End, edit hub: End) -> Bool {
  proved require are_in_step(peer, hub) and peer.link.side == :peer

  claim result and are_in_step(peer, hub) and peer.link.side == :peer
  claim peer.working.peer == old peer.working.peer and hub.working.hub == old hub.working.hub
  claim has_nothing_on_the_way(peer, hub)
  claim if has_nothing_on_the_way(old peer, old hub) { peer.working == hub.working }

  peer.send(hub)
    and hub.receive(peer, peer.last_sent())
    and hub.send(peer)
    and peer.receive(hub, hub.last_sent())
}

spec fn has_nothing_on_the_way(peer: End, hub: End) -> Bool {
  peer.link.in_flight is none
    and (hub.link.in_flight is none or peer.link.version > hub.link.version)
}

fn End.last_sent(self) -> Update<Gain> { @sent[@sent.size - 1] }

fn End.take_step(edit self, other: End, step: Step) -> Bool {
  proved require are_in_step(self, other)

  claim result and are_in_step(self, other) and @link.side == old @link.side
  claim @own(@working) == old @own(@working) + if step == :press { 1 } else { 0 }

  match step {
    :press => if @link.side == :peer { @working.peer += 1 } else { @working.hub += 1 }
    :send => return @send(other)
    :receive(which) => if other.sent.get(which) is some(update) { return @receive(other, update) }
  }

  true
}

fn End.send(edit self, other: End) -> Bool {
  proved require are_in_step(self, other)

  claim result and are_in_step(self, other) and @link.side == old @link.side
  claim @working == old @working
  claim @link.version == old @link.version and @link.agreed == old @link.agreed
  claim @sent.last() is some(update)
    and update.version == @link.version
    and update.edits.is_empty() == (@link.in_flight is none)
  claim if old @link.in_flight is none {
    (@link.in_flight?.shadow.value else @link.agreed.value) == @working
  }

  update = @link.send(differ(), @working) catch _ { return false }
  @sent.push(update)
  true
}

fn End.receive(edit self, other: End, update: Update<Gain>) -> Bool {
  proved require are_in_step(self, other) and is_harmless(update, other, self)

  claim result and are_in_step(self, other) and @link.side == old @link.side
  claim @own(@working) == old @own(@working)

  spec is_overruled = old @link.side == :peer
    and old @link.in_flight is not none
    and update.version == old @link.version
  claim if update.version_after() > old @link.version and not is_overruled {
    @link.version == update.version_after() and @link.in_flight is none
  } else {
    identical(self, old self)
  }

  proof effect_of(@working, update.edits)
  proof effect_of(other.link.agreed.value, update.edits)
  @link.receive(differ(), edit @working, update) is not :out_of_step
}

// The rest is the protocol's invariant.

spec fn are_in_step(a: End, b: End) -> Bool {
  a.link.side != b.link.side
    and a.is_sound()
    and b.is_sound()
    and a.keeps_up_with(b)
    and b.keeps_up_with(a)
    and (every update in a.sent { is_harmless(update, a, b) })
    and (every update in b.sent { is_harmless(update, b, a) })
}

spec fn End.own(self, presses: Presses) -> Int {
  if @link.side == :peer { presses.peer } else { presses.hub }
}

spec fn End.others(self, presses: Presses) -> Int {
  if @link.side == :peer { presses.hub } else { presses.peer }
}

// The working copy and the batch in flight differ from the backup only by this end's own presses.
spec fn End.is_sound(self) -> Bool {
  agreed = @link.agreed.value
  @link.agreed.checksum == checksum(agreed)
    and @others(@working) == @others(agreed)
    and @own(agreed) <= @own(@working)
    and if @link.in_flight is some(batch) {
      sent = batch.shadow.value
      batch.shadow.checksum == checksum(sent)
        and batch.edits.size == 1
        and batch.edits[0].peer == sent.peer - agreed.peer
        and batch.edits[0].hub == sent.hub - agreed.hub
        and @others(sent) == @others(agreed)
        and @own(agreed) <= @own(sent) <= @own(@working)
    }
}

// The other end is only ever ahead by this end's batch in flight.
spec fn End.keeps_up_with(self, other: End) -> Bool {
  (if other.link.version == @link.version { @link.agreed.value == other.link.agreed.value })
    and if other.link.version > @link.version {
      other.link.version == @link.version + 1
        and @link.in_flight is some(batch)
        and batch.shadow.value == other.link.agreed.value
    }
}

// An update that was once sent either will be ignored, or still describes its sender.
spec fn is_harmless(update: Update<Gain>, from: End, to: End) -> Bool {
  if update.version > from.link.version { return false }
  if update.version < to.link.version { return true }
  if update.version < from.link.version {
    if update.edits.is_empty() { return update.checksum == to.link.agreed.checksum }
    return from.link.side == :hub  // Only the hub withdraws a batch.
  }

  if update.edits.is_empty() { return update.checksum == from.link.agreed.checksum }
  from.link.in_flight is some(batch)
    and update.edits == batch.edits
    and update.checksum == batch.shadow.checksum
}
