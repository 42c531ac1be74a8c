// What stays true of a Peer, a Hub and the messages between them.

part of resyncs

spec fn World.is_sound(self) -> Bool {
  identical(@hub.differ, differ())
    and identical(@peer.differ, differ())
    and @is_peer_sound()
    and @is_hub_sound()
    and (every id, session in @sessions { session.id == id and @is_session_sound(session) })
    and (every message in @to_hub { @may_reach_hub(message) })
    and (every message in @to_peer { @may_reach_peer(message) })
    and @is_accounted_for()
    and (@has_forgotten or @is_all_remembered())
    and (@has_suffered or @is_calm())
}

// The session that the peer is in, or has just left.
spec fn World.peer_session(self) -> Id? { @peer.joined?.session }

spec fn World.is_open(self, id: Id) -> Bool {
  @hub.sessions.get(:ours) is some(session) and session.id == id
}

// Whether the peer would take this session's snapshot.
spec fn World.is_on_offer(self, session: Session<Presses, Gain>) -> Bool {
  @peer.state is :joining(_) and session.request == @peer.request
}

// Each press is at the hub, is still on its way there, or has been reported.
spec fn World.is_accounted_for(self) -> Bool {
  link = @peer.link
  has_landed = @peer_session() is some(id)
    and @sessions.get(id) is some(session)
    and session.link.version > link.version
    and not session.link.rejected.has(0)
  delivered = if has_landed { link.latest_shadow().value.peer } else { link.agreed.value.peer }
  known = @at_hub.peer + (@at_peer.peer - delivered) + @told.rejected
  @pressed - @told.unconfirmed <= known <= @pressed and @told.rejected >= 0 and @told.echoed == 0
}

// The peer's working copy and its batch differ from the backup only by its own presses.
spec fn World.is_peer_sound(self) -> Bool {
  link = @peer.link
  agreed = link.agreed.value
  latest = link.latest_shadow().value
  link.side == :peer
    and @peer.joins_by_request()
    and @peer.inherited is none
    and is_well_formed(link)
    and agreed.hub == latest.hub == @at_peer.hub
    and @at_peer.hub <= @at_hub.hub
    and agreed.peer <= latest.peer <= @at_peer.peer <= @pressed
    and (if @peer.state is :live(id) { @peer_session() == id })
    and if @peer.joined is some(joined) {
      @sessions.get(joined.session) is some(session)
        and joined.first_session == session.first_session
        and (if joined.previous_session is some(id) { id.is_before(joined.session) })
        and keeps_up_with(link, session.link)
        and keeps_up_with(session.link, link)
    } else {
      link.in_flight is none
    }
}

spec fn World.is_hub_sound(self) -> Bool {
  open = @hub.sessions.get(:ours) else return true
  @sessions.get(open.id) is some(noted)
    and identical(noted, open)
    and @at_hub.peer <= open.link.latest_shadow().value.peer
    and (if open.link.version > 0 or open.phase == :live { @peer_session() == open.id })
    and (if @hub.resyncs_owed.get(:ours) == open.id { @peer_session() == open.id })
    and every id, session in @sessions {
      tells_truth(open, session)
        and if session.first_session == open.first_session { is_same_or_before(id, open.id) }
    }
}

// The hub's batches add its own presses, and take away those of the peer's that it rejected.
spec fn World.is_session_sound(self, session: Session<Presses, Gain>) -> Bool {
  agreed = session.link.agreed.value
  latest = session.link.latest_shadow().value
  session.link.side == :hub
    and is_never_resumed(session)
    and is_well_formed(session.link)
    and latest.peer <= agreed.peer
    and agreed.hub <= latest.hub <= @at_hub.hub
    and not is_same_or_before(@hub.next_session, session.id)
    and is_same_or_before(session.first_session, session.id)
    and (if session.previous is some(ending) { ending.session.is_before(session.id) })
    and not @peer.request.is_before(session.request)
    and if @is_on_offer(session) {
      session.link.version == 0
        and agreed.peer <= @at_hub.peer
        and if @peer_session() is some(id) {
          id != session.id
            and not @is_open(id)
            and @sessions.get(id) is some(left)
            and tells_truth(session, left)
        }
    }
}

spec fn is_never_resumed(session: Session<Presses, Gain>) -> Bool {
  session.id == session.started_as
    and session.ticket is none
    and session.owed.offer_for is none
    and session.phase != :suspended
}

// Whether a session's snapshot would give the right receipt for an earlier session, if it gave any.
spec fn tells_truth(session: Session<Presses, Gain>, earlier: Session<Presses, Gain>) -> Bool {
  if session.previous is some(ending) and not ending.session.is_before(earlier.id) {
    return if ending.session == earlier.id {
      ending.receipt.version == earlier.link.version
        and ending.receipt.rejected.has(0) == earlier.link.rejected.has(0)
    } else {
      true
    }
  }

  earlier.first_session != session.first_session
    or earlier.id == session.id
    or earlier.link.version == 0
}

// So any snapshot that the peer takes has a receipt for the session that it left.
spec fn World.is_all_remembered(self) -> Bool {
  @told.unconfirmed == 0 and every id, session in @sessions {
    @hub.sessions.get(:ours) is some(open)
      and session.first_session == open.first_session
      and (if session.previous is some(ending) {
        @peer_session() is some(own) and is_same_or_before(ending.session, own)
      })
      and if @is_on_offer(session) and @peer_session() is some(own) { own.is_before(id) }
  }
}

// There has only been one request, and at most one session.
spec fn World.is_calm(self) -> Bool {
  not @hub.resyncs_owed.has(:ours)
    and (@peer.state is :live(_) or @peer.joined is none)
    and @resyncs == (if @peer.state is :live(_) { 1 } else { 0 })
    and every id, session in @sessions { @is_open(id) and session.request == @peer.request }
}

// At worst, it takes one round trip to leave a session, one to join, one to deliver the batches
// that were in flight, and one to deliver the rest.
spec fn World.trips_needed(self) -> Int {
  if @hub.resyncs_owed.has(:ours) { return 4 }
  :live(id) = @peer.state else return 3
  far = @sessions.get(id)?.link else return 4
  if not @is_open(id) { return 4 }
  if @peer.link.in_flight is not none { return 2 }
  if far.in_flight is not none and far.version >= @peer.link.version { return 2 }
  if @at_peer == @at_hub and @at_peer == @peer.link.agreed.value { 0 } else { 1 }
}

spec fn World.is_peers_latest(self, message: ToHub<Gain>) -> Bool {
  match message {
    :join(request) => @peer.state is :joining(_) and request == @peer.request
    :update(id, update) => @peer.state == :live(id) and @peer.link.is_described_by(update)
    :resume(_) => false
  }
}

// Whether a message is the hub's answer to the peer's latest, when it owes no resync.
spec fn World.is_hubs_latest(self, message: ToPeer<Presses, Gain>) -> Bool {
  open = @hub.sessions.get(:ours) else return false
  match message {
    :resync(_) | :offer(_, _) => false
    :snapshot(snapshot) => snapshot.session == open.id and @is_on_offer(open)
    :update(id, update) => id == open.id
      and @peer.state == :live(id)
      and open.link.is_described_by(update)
      and open.link.version == @peer.link.version + if @peer.link.in_flight is none { 0 } else { 1 }
  }
}

// How things stand when the hub has just received the peer's latest message.
spec fn World.is_answer_due(self) -> Bool {
  :live(id) = @peer.state
    else return @hub.sessions.get(:ours) is some(open) and @is_on_offer(open) and open.owed.snapshot

  if not @is_open(id) { return @hub.resyncs_owed.get(:ours) == id }
  open = @hub.sessions[:ours]
  not open.owed.snapshot
    and open.link.version == @peer.link.version + if @peer.link.in_flight is none { 0 } else { 1 }
}

// Whether the hub has merged all the peer's changes, and is free to send all of its own.
spec fn World.is_hub_idle(self) -> Bool {
  @hub.sessions.get(:ours) is some(open)
    and open.link.in_flight is none
    and open.link.agreed.value == @at_peer
}

// Like `Id.is_before`, this only orders the ids of one run.
spec fn is_same_or_before(id: Id, last: Id) -> Bool {
  id.run == last.run and id.count <= last.count
}

spec fn World.may_reach_hub(self, message: ToHub<Gain>) -> Bool {
  match message {
    :join(request) =>
      request == @peer.request or (@has_suffered and not @peer.request.is_before(request))
    :update(id, update) => @sessions.get(id) is some(session)
      and if @peer_session() == id {
        is_harmless(update, @peer.link, session.link)
      } else {
        not @is_open(id) and not @is_on_offer(session)
      }
    :resume(_) => false
  }
}

spec fn World.may_reach_peer(self, message: ToPeer<Presses, Gain>) -> Bool {
  match message {
    :resync(_) => @has_suffered
    :offer(_, _) => false
    :snapshot(snapshot) => @sessions.get(snapshot.session) is some(session)
      and snapshot.request == session.request
      and identical(snapshot.previous, session.previous)
      and snapshot.first_session == session.first_session
      and snapshot.checksum == checksum(snapshot.value)
      and if session.link.version == 0 { snapshot.value == session.link.agreed.value }
    :update(id, update) => @sessions.get(id) is some(session)
      and (if @peer_session() == id { is_harmless(update, session.link, @peer.link) })
      and if @is_on_offer(session) { update.version == 0 and describes(update, session.link) }
  }
}

// The checksums are right, and the batch leads from the backup to the shadow.
spec fn is_well_formed(link: Link<Presses, Gain>) -> Bool {
  agreed = link.agreed.value
  link.agreed.checksum == checksum(agreed)
    and if link.in_flight is some(batch) {
      sent = batch.shadow.value
      batch.shadow.checksum == checksum(sent)
        and batch.edits.size == 1
        and batch.edits[0].peer == sent.peer - agreed.peer
        and batch.edits[0].hub == sent.hub - agreed.hub
        and batch.edits[0].seen == agreed.hub
    }
}

// The other end is only ever ahead by this end's batch in flight.
spec fn keeps_up_with(link: Link<Presses, Gain>, other: Link<Presses, Gain>) -> Bool {
  (if other.version == link.version { link.agreed.value == other.agreed.value })
    and if other.version > link.version {
      other.version == link.version + 1
        and link.in_flight is some(batch)
        and batch.shadow.value == other.agreed.value
    }
}

// An update that was once sent either will be ignored, or still describes its sender.
spec fn is_harmless(
  update: Update<Gain>,
  from: Link<Presses, Gain>,
  to: Link<Presses, Gain>,
) -> Bool {
  if update.version > from.version { return false }
  if update.version < to.version { return true }
  if update.version == from.version { return describes(update, from) }
  if update.edits.is_empty() { return update.checksum == to.agreed.checksum }
  from.side == :hub  // Only the hub withdraws a batch.
}

spec fn describes(update: Update<Gain>, link: Link<Presses, Gain>) -> Bool {
  update.rejected.has(0) == link.rejected.has(0)
    and if update.edits.is_empty() {
      update.checksum == link.agreed.checksum
    } else {
      link.in_flight is some(batch)
        and update.edits == batch.edits
        and update.checksum == batch.shadow.checksum
    }
}

proof fn effect_of(presses: Presses, edits: [Gain]) {
  spec after = differ().after(presses, edits)

  claim if edits.size == 0 { after == presses }
  claim if edits is [gain] {
    if (gain.peer <= 0 or gain.seen == presses.hub)
        and is_size(presses.peer + gain.peer)
        and is_size(presses.hub + gain.hub) {
      differ().all_fit(presses, edits)
        and differ().fits_at(presses, edits, 0)
        and after.peer == presses.peer + gain.peer
        and after.hub == presses.hub + gain.hub
    } else {
      not differ().fits_at(presses, edits, 0) and after == presses
    }
  }
}

// An end that merges an update catches up with the sender's latest shadow, or with its backup if
// the update only acknowledges.
spec fn is_merge(
  before: Link<Presses, Gain>,
  after: Link<Presses, Gain>,
  sender: Link<Presses, Gain>,
  update: Update<Gain>,
) -> Bool {
  update.version == sender.version
    and describes(update, sender)
    and after.side == before.side
    and after.in_flight is none
    and after.version > before.version
    and after.version == update.version_after()
    and after.agreed.checksum == checksum(after.agreed.value)
    and after.agreed.value
      == if update.edits.is_empty() { sender.agreed.value } else { sender.latest_shadow().value }
}
