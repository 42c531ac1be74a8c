// The end that many peers join. It has one working copy, and a shadow for each peer.

part of shadowsync

pub type HubOutcome<Edit: Owned + Copy> =
  // The message was a repeat, was out of date, or had no news for the app.
  | ignored
  | merged(Report<Edit>)
  // The shadows disagree. The working copy is as it was, and `send` now asks for a full resync.
  | out_of_step
  // The peer has started a session, and `send` now gives it the whole value.
  | joined
  // The message is from a session that's over, or that the hub has forgotten. `send` now asks for a
  // full resync, which the peer ignores if the message was only a late one.
  | unknown_session

// A Name is the caller's name for one Peer, such as the id of a device or a browser tab. A Hub
// can't be copied, since an earlier copy would merge edits again if it were put back.
pub unique type Hub<Name: Key + Owned + Copy, T: Owned + Copy, Edit: Owned + Copy> {
  internal readonly differ: Differ<T, Edit>,
  internal readonly next_session: Id,
  internal readonly sessions: Map<Name, Session<T, Edit>> = Map(),
  // The session that each peer's next message will ask it to leave.
  internal readonly resyncs_owed: Map<Name, Id> = Map(),
  // Counts the times that a shadow has been taken from the working copy.
  internal readonly clock: Int = 0,
}
  // So no id is given out twice. A restored hub has a new run, and goes on with the saved count.
  claim every _, session in @sessions {
    session.id.count < @next_session.count
      and (session.phase == :suspended or session.id.run == @next_session.run)
  }

  // So a snapshot is always the first shadow of its session.
  claim every _, session in @sessions {
    if session.owed.snapshot { session.link.version == 0 }
  }

pub fn Hub.new(take differ: Differ<T, Edit>) -> Hub<Name, T, Edit> uses Random {
  Hub { differ, next_session: Id.first() }
}

// Takes a message from a peer, and brings its edits into `working`.
pub fn Hub.receive(
  edit self,
  name: Name,
  edit working: T,
  message: ToHub<Edit>,
) -> HubOutcome<Edit> {
  claim if result is not :merged(_) { identical(working, old working) }
  claim if result is :merged(_) {
    message is :update(_, update) and identical(working, @differ.after(old working, update.edits))
  }

  claim if message is :update(id, update) {
    if (old @sessions).get(name) is some(session) and session.id == id {
      (result is :merged(_))
          == (session.phase != :suspended and session.link.can_merge(@differ, update))
        and (result is :out_of_step)
          == (session.phase != :suspended and session.link.disagrees_with(@differ, update))
        and result is not :joined | :unknown_session
        and if result is :merged(report) {
          session.link.is_true_report(report, @differ, old working, update)
        }
    } else {
      result is :unknown_session
    }
  }

  // The session's receipt names the edits that this end has just reported.
  claim if result is :merged(report) and message is :update(_, update) {
    @sessions.get(name) is some(session)
      and (old @sessions).get(name) is some(before)
      and session.link.has_merged(update, @differ, before.link)
      and identical(links.picked(update.edits, session.link.rejected), report.rejected_here)
  }

  claim if result is :out_of_step | :unknown_session and not (old self).is_out_of_step(name) {
    message is :update(id, _) and @resyncs_owed.get(name) == id
  }

  claim if result is :ignored | :merged(_) { identical(@resyncs_owed, old @resyncs_owed) }

  // Once the shadows have disagreed, only a new session calls off the resync.
  claim if result is :out_of_step { @is_out_of_step(name) }
  claim if (old self).is_out_of_step(name) and result is not :joined {
    @is_out_of_step(name) and @resyncs_owed.get(name) == (old @resyncs_owed).get(name)
  }

  // Any request starts a session, unless it's the one that started this session or is older.
  claim if message is :join(request) {
    if (old @sessions).get(name) is some(session)
        and (request == session.request or request.is_before(session.request)) {
      result is :ignored
    } else {
      result is :joined
    }
  }

  // A request to resume replaces a session only if it has a newer ticket, or its peer has left it.
  // If it doesn't, the shadows stay as they are, and only a peer that's in step can change the id.
  claim if message is :resume(resume) and (old @sessions).get(name) is some(before) {
    is_newer = before.id.count < resume.ticket.count and resume.ticket.is_before(old @next_session)
    if result is :joined {
      (is_newer or resume.ticket == before.id)
        and ((old self).is_out_of_step(name) or not before.can_resume(resume.from))
    } else {
      result is :ignored
        and @sessions.get(name) is some(session)
        and identical(session.link, before.link)
        and if is_newer and before.ticket != resume.ticket {
          before.can_resume(resume.from)
            and session.id == resume.ticket
            and session.phase != :suspended
        } else {
          session.id == before.id and session.phase == before.phase
        }
    }
  }

  claim if message is not :resume(_) and result is not :joined {
    @is_suspended(name) == (old self).is_suspended(name)
  }

  claim if result is :joined {
    not @resyncs_owed.has(name)
      and @sessions.get(name) is some(session)
      and session.owed.snapshot
      and identical(session.link.agreed.value, working)
  }

  // A peer that's heard from in its session has the snapshot already.
  claim if message is :update(id, _) and @sessions.get(name) is some(session) and session.id == id {
    not session.owed.snapshot
  }

  // Edits are answered, even if they're a repeat.
  claim if message is :update(_, update) and not update.edits.is_empty() {
    @needs_to_send(name, working)
  }

  // An acknowledgment isn't, so the ends can't keep each other talking with them.
  claim if message is :update(_, update)
      and update.edits.is_empty()
      and result is :ignored | :merged(_)
      and not (old self).needs_to_send(name, old working) {
    not @needs_to_send(name, working)
  }

  claim @differs_only_for(name, old self)

  match message {
    :join(request) => @join(name, working, request)
    :update(session, update) => @receive_update(name, edit working, session, update)
    :resume(resume) => @resume(name, working, resume)
  }
}

// Whether the hub has anything to tell a peer. If it hasn't, the app can skip `send`.
pub fn Hub.needs_to_send(self, name: Name, working: T) -> Bool {
  claim if not @knows(name) { not result }
  claim if @sessions.get(name) is some(session) and session.link.has_changes(@differ, working) {
    result
  }

  if @resyncs_owed.has(name) { return true }
  session = @sessions.get(name) else return false
  session.phase != :live or session.owed != Owed {} or not session.link.is_settled(@differ, working)
}

// Returns the next message for a peer, or none if it isn't one of `peers()`. Call it to
// answer each of the peer's messages, or periodically, or both.
pub fn Hub.send(edit self, name: Name, working: T) -> ToPeer<T, Edit>? fails BadDiff {
  claim if (old @resyncs_owed).get(name) is some(id) {
    succeeds and result is :resync(asked) and asked == id
  }

  claim if succeeds and result is :update(id, update) {
    @sessions.get(name) is some(session)
      and session.id == id
      and session.phase != :suspended
      and session.link.is_described_by(update)
  }

  claim (succeeds and result is none) == not (old self).knows(name)
  claim (succeeds and result is :resync(_)) == (old @resyncs_owed).has(name)
  claim not @resyncs_owed.has(name)
  claim @is_suspended(name) == (old self).is_suspended(name)

  // An owed snapshot is sent once, after any request for a resync and any answer to a stale ticket.
  claim if not (old @resyncs_owed).has(name) and (old @sessions).get(name) is some(session) {
    if session.owed.offer_for is some(stale) {
      succeeds
        and result is :offer(to, _)
        and to == stale
        and @sessions[name].owed.offer_for is none
        and @sessions[name].owed.snapshot == session.owed.snapshot
    } else {
      (succeeds and result is :snapshot(_)) == session.owed.snapshot
        and not @sessions[name].owed.snapshot
    }
  }

  claim if succeeds and result is :snapshot(snapshot) {
    shadow = @sessions[name].link.agreed
    identical(snapshot.value, shadow.value)
      and snapshot.checksum == with_revision(shadow.checksum, @differ.revision)
  }

  // A message that's skipped after a no would have had nothing in it.
  claim if (old self).knows(name) and not (old self).needs_to_send(name, working) {
    succeeds and result is :update(_, update) and update.edits.is_empty()
  }

  // One update is enough for a peer that has been heard from, unless it has edits to acknowledge.
  claim if succeeds and result is :update(_, _) and @sessions[name].phase == :live {
    @needs_to_send(name, working) == (@sessions[name].link.in_flight is not none)
  }

  claim @differs_only_for(name, old self)

  if @resyncs_owed.swap_remove(name) is some(id) { return :resync(id) }
  edit session = try @sessions.get(name)
  if session.owed.offer_for.take() is some(stale) { return :offer(stale, @new_id()) }
  if session.owed.snapshot {
    session.owed.snapshot = false
    return :snapshot(session.snapshot(@differ.revision))
  }

  if session.phase == :suspended { return :offer(session.id, @new_id()) }
  update = session.send(@differ, working, edit @clock)
  :update(session.id, update)
}

// Returns the peers that `send` has a message for.
pub fn Hub.peers(self) -> List<Name> {
  claim every name: Name { result.has(name) == @knows(name) }
  claim every i in 0..result.size {
    every j in 0..i { result[i] != result[j] }
  }

  @sessions.keys() + @resyncs_owed.keys().filter(name => not @sessions.has(name))
}

// Forgets a peer, and frees its shadows. If it comes back, it's resynced.
pub fn Hub.remove(edit self, name: Name) {
  claim not @knows(name) and @differs_only_for(name, old self)

  _ = @sessions.swap_remove(name)
  _ = @resyncs_owed.swap_remove(name)
}

fn Hub.join(edit self, name: Name, working: T, request: Id) -> HubOutcome<Edit> {
  if edit @sessions.get(name) is some(session) {
    if request.is_before(session.request) { return :ignored }
    if request == session.request {
      session.repeat_snapshot()
      return :ignored
    }
  }

  @start_session(name, working, request, none, Run.of(request))
}

fn Hub.resume(edit self, name: Name, working: T, resume: Resume) -> HubOutcome<Edit> {
  edit session = @sessions.get(name)
    else return @start_session(name, working, resume.request, resume.ticket, resume.run)
  is_out_of_step = @resyncs_owed.get(name) == session.id
  match session.judge(resume, @next_session, is_out_of_step) {
    :granted => session.carry_on(resume)
    :granted_already => session.owed.update = true
    :refused => return @start_session(name, working, resume.request, resume.ticket, resume.run)
    :refused_already => session.repeat_snapshot()
    :stale => session.owed.offer_for = resume.ticket
  }

  :ignored
}

fn Hub.start_session(
  edit self,
  name: Name,
  working: T,
  request: Id,
  ticket: Id?,
  run: Run,
) -> HubOutcome<Edit> {
  id = @new_id()
  previous = if @sessions.get(name) is some(session) { session.last_used() } else { none }
  first_session = @sessions.get(name)?.first_session else id
  link = Link.new(:hub, @differ, working)
  taken = Taken.now(edit @clock)
  @sessions[name] = Session {
    id,
    started_as: id,
    request,
    ticket,
    run,
    link,
    taken,
    previous,
    first_session,
    phase: :starting,
    owed: Owed { snapshot: true },
  }

  _ = @resyncs_owed.swap_remove(name)
  :joined
}

fn Hub.new_id(edit self) -> Id { replace(edit @next_session, @next_session.next()) }

fn Hub.receive_update(
  edit self,
  name: Name,
  edit working: T,
  id: Id,
  update: Update<Edit>,
) -> HubOutcome<Edit> {
  if edit @sessions.get(name) is some(session) and session.id == id {
    return match session.receive(@differ, edit working, update) {
      :ignored => :ignored
      :merged(report) => :merged(report)
      :out_of_step => {
        @resyncs_owed[name] = id
        :out_of_step
      }
    }
  }

  // This message may only be a late one, so it mustn't displace a resync of the current session.
  current = @sessions.get(name)?.id
  if current is none or @resyncs_owed.get(name) != current { @resyncs_owed[name] = id }
  :unknown_session
}

spec fn Hub.knows(self, name: Name) -> Bool { @sessions.has(name) or @resyncs_owed.has(name) }

spec fn Hub.is_suspended(self, name: Name) -> Bool {
  @sessions.get(name) is some(session) and session.phase == :suspended
}

// Whether the peer's next message will ask it to leave the session that the hub still has for it.
spec fn Hub.is_out_of_step(self, name: Name) -> Bool {
  @sessions.get(name) is some(session) and @resyncs_owed.get(name) == session.id
}

// Whether every other peer's session, and what it's owed, is as it was.
spec fn Hub.differs_only_for(self, name: Name, before: Hub<Name, T, Edit>) -> Bool {
  every other: Name {
    if other != name {
      identical(@sessions.get(other), before.sessions.get(other))
        and @resyncs_owed.get(other) == before.resyncs_owed.get(other)
    }
  }
}

// Whether a session has reached a version or has ended. Either is final.
internal spec fn Hub.has_reached(self, name: Name, id: Id, version: Int) -> Bool {
  id.count < @next_session.count
    and if @sessions.get(name) is some(session) {
      id.count < session.id.count or (session.id == id and session.link.version >= version)
    }
}
