// Saves a Hub as plain data, and restores it.

part of shadowsync

// A Hub together with its working copy.
pub type HubSave<Name: Key + Owned + Copy, T: Owned + Copy, Edit: Owned + Copy> {
  pub readonly working: T,
  next_count: Int,
  shadows: List<Packed<T, Edit>>,
  sessions: List<SavedSession<Name, Edit>>,
  resyncs_owed: Map<Name, Id>,
  revision: u32 = 0,
}

HubSave is Equal

pub HubSave<Name: Json, T: Json, Edit: Json> is Json {
  is_saved = true
  version = 2
  fn upgrade(take old: HubSaveV1<Name, T, Edit>) -> HubSave<Name, T, Edit> { old.upgraded() }
}

pub HubSave<Name: Bytes<For>, T: Bytes<For>, Edit: Bytes<For>> is Bytes {
  is_saved = true
  version = 2
  fn upgrade(take old: HubSaveV1<Name, T, Edit>) -> HubSave<Name, T, Edit> { old.upgraded() }
}

// A HubSave that was written without versions. It has a `revision` for the reason that PeerSaveV1
// does.
data HubSaveV1<Name: Key + Owned + Copy, T: Owned + Copy, Edit: Owned + Copy> {
  working: T,
  next_count: Int,
  shadows: List<Packed<T, Edit>>,
  sessions: List<SavedSession<Name, Edit>>,
  resyncs_owed: Map<Name, Id>,
  revision: u32 = 0,
}

pub HubSaveV1<Name: Coded<F>, T: Coded<F>, Edit: Coded<F>> is Coded {
  working as working_name<(Name, T, Edit), F>
}

fn HubSaveV1.upgraded(take self) -> HubSave<Name, T, Edit> {
  HubSaveV1 { working, next_count, shadows, sessions, resyncs_owed, revision } = take self
  HubSave { working, next_count, shadows, sessions, resyncs_owed, revision }
}

data SavedSession<Name: Key + Owned + Copy, Edit: Owned + Copy> {
  name: Name,
  id: Id,
  started_as: Id,
  request: Id,
  ticket: Id?,
  run: Run,
  // Its place in `shadows`.
  shadow: Size,
  link: SavedLink<Edit>,
  // An earlier release's saves don't have this.
  taken: Taken? = none,
  previous: Ending?,
  first_session: Id,
  owes_snapshot: Bool,
}

// Returns a save of the hub and its working copy. It keeps the shadows as differences, which takes
// a few diffs for each peer.
pub fn Hub.save(self, working: T) -> HubSave<Name, T, Edit> {
  var shadows = List<read links.Shadow<T>>()
  for _, session in @sessions { shadows.push(session.link.agreed) }
  times = @sessions.map((_, session) => session.taken.agreed)
  Packing { chain, places } = packing.pack(@differ, working, shadows, times)

  var sessions = List<SavedSession<Name, Edit>>()
  for name, session in @sessions {
    sessions.push(SavedSession(name, session, places[sessions.size]))
  }

  HubSave {
    working,
    next_count: @next_session.count,
    shadows: chain,
    sessions,
    resyncs_owed: @resyncs_owed,
    revision: @differ.revision,
  }
}

// Returns the saved hub and its working copy. The hub's earlier run must have stopped.
pub fn Hub.restore(
  take differ: Differ<T, Edit>,
  save: HubSave<Name, T, Edit>,
) -> (Hub<Name, T, Edit>, T) fails BadSave uses Random {
  claim if succeeds {
    identical(result.1, save.working) and save.revision <= result.0.differ.revision
  }

  claim if succeeds and save.revision == result.0.differ.revision {
    result.0.is_restored_from(save)
  }

  // No session outlasts an upgrade, so no edit from another revision is merged.
  claim if succeeds and save.revision < result.0.differ.revision {
    every _, session in result.0.sessions { save.came_before(session) }
  }

  if save.revision > differ.revision { fail :wrong_checksum }
  if not is_count(save.next_count) { fail :contradiction }
  hub = if save.revision == differ.revision {
    Hub.with_saved_sessions(differ, save)
  } else {
    Hub.with_new_sessions(differ, save)
  }

  (hub, save.working)
}

// Whether a session has an id that the saved hub hadn't given out, and starts from its working
// copy.
spec fn HubSave.came_before(self, session: Session<T, Edit>) -> Bool {
  session.id.count >= @next_count and identical(session.link.agreed.value, @working)
}

spec fn Hub.is_restored_from(self, save: HubSave<Name, T, Edit>) -> Bool {
  (every _, session in @sessions { session.phase == :suspended }) and every saved in save.sessions {
    @sessions.get(saved.name) is some(session)
      and session.id == saved.id
      and identical(session.link.save(), saved.link)
      and saved.link.fits(@differ, session.link.agreed.value)
  }
}

// Restores a save of the same revision, whose sessions can be resumed.
fn Hub.with_saved_sessions(
  take differ: Differ<T, Edit>,
  save: HubSave<Name, T, Edit>,
) -> Hub<Name, T, Edit> fails BadSave {
  claim if succeeds {
    identical(result.differ, old differ) and result.is_restored_from(save)
  }

  shadows = packing.unpack(differ, save.working, save.shadows)

  var sessions = Map<Name, Session<T, Edit>>()
  for done, saved in save.sessions {
    invariant every _, session in sessions {
      session.phase == :suspended
        and session.id.count < save.next_count
        and is_count(session.taken.in_flight)
        and if session.owed.snapshot { session.link.version == 0 }
    }

    invariant every earlier in save.sessions[..done] {
      sessions.get(earlier.name) is some(session)
        and session.id == earlier.id
        and identical(session.link.save(), earlier.link)
        and earlier.link.fits(differ, session.link.agreed.value)
    }

    if sessions.has(saved.name) or saved.id.count >= save.next_count { fail :contradiction }
    shadow = shadows.get(saved.shadow) else fail :contradiction
    sessions[saved.name] = Session.restore(differ, shadow, saved)
  }

  next_session = save.next_session()
  clock = sessions.map((_, session) => session.taken.in_flight).max() else 0
  Hub { differ, next_session, sessions, resyncs_owed: save.resyncs_owed, clock }
}

// Restores a save of an earlier revision. Nothing can check that the upgrade left its shadows as it
// leaves the peers', so they and their batches go unread, and each peer resyncs.
fn Hub.with_new_sessions(
  take differ: Differ<T, Edit>,
  save: HubSave<Name, T, Edit>,
) -> Hub<Name, T, Edit> fails BadSave {
  claim if succeeds {
    identical(result.differ, old differ)
      and every _, session in result.sessions { save.came_before(session) }
  }

  if not save.can_be_upgraded() { fail :contradiction }
  link = Link.new(:hub, differ, save.working)
  var hub = Hub<Name, T, Edit> {
    differ,
    next_session: save.next_session(),
    resyncs_owed: save.resyncs_owed,
    clock: save.sessions.map(saved => saved.taken?.in_flight else 0).max() else 0,
  }

  for done, saved in save.sessions {
    // Both counts start at `max_count` or below, and rise once for each session, so they can't
    // overflow.
    invariant hub.next_session.count == save.next_count + done and hub.clock <= max_count + done
    invariant every _, session in hub.sessions { save.came_before(session) }

    id = hub.new_id()
    taken = Taken.now(edit hub.clock)
    hub.sessions[saved.name] = saved.successor(id, link, taken)
    _ = hub.resyncs_owed.swap_remove(saved.name)
  }

  hub
}

// Whether the parts that an upgrade reads are free of contradictions.
fn HubSave.can_be_upgraded(self) -> Bool {
  Set.of(@sessions.map(saved => saved.name)).size == @sessions.size
    and @sessions.all(
      saved => saved.id.count < @next_count
        and saved.is_possible()
        and saved.link.has_possible_receipt()
    )
}

// The ids have a new run, since the earlier one may have given out more after the save.
fn HubSave.next_session(self) -> Id { Id { ..Id.first(), count: @next_count } }

fn SavedSession.new<Name: Key + Owned + Copy, T: Owned + Copy, Edit: Owned + Copy>(
  name: Name,
  session: Session<T, Edit>,
  shadow: Size,
) -> SavedSession<Name, Edit> {
  SavedSession {
    name,
    id: session.id,
    started_as: session.started_as,
    request: session.request,
    ticket: session.ticket,
    run: session.run,
    shadow,
    link: session.link.save(),
    taken: session.taken,
    previous: session.previous,
    first_session: session.first_session,
    owes_snapshot: session.owed.snapshot,
  }
}

fn Session.restore<Name: Key + Owned + Copy, T: Owned + Copy, Edit: Owned + Copy>(
  differ: Differ<T, Edit>,
  shadow: T,
  saved: SavedSession<Name, Edit>,
) -> Session<T, Edit> fails BadSave {
  link = Link.restore(:hub, differ, shadow, saved.link)
  if not saved.is_possible() { fail :contradiction }
  Session {
    id: saved.id,
    started_as: saved.started_as,
    request: saved.request,
    ticket: saved.ticket,
    run: saved.run,
    link,
    // Times only decide the order of the next save's chain. So where an old save has none, its own
    // order stands in for them, and the next save keeps it.
    taken: saved.taken else Taken.at(saved.shadow),
    previous: saved.previous,
    first_session: saved.first_session,
    phase: :suspended,
    owed: Owed { snapshot: saved.owes_snapshot },
  }
}

// Returns the session that takes this one's place after an upgrade. It's what a late request to
// join would start, with the receipt for this one, but it owes no snapshot until the peer asks.
fn SavedSession.successor<Name: Key + Owned + Copy, Edit: Owned + Copy, T: Owned + Copy>(
  self,
  id: Id,
  link: Link<T, Edit>,
  taken: Taken,
) -> Session<T, Edit> {
  Session {
    id,
    started_as: id,
    request: @request,
    ticket: @ticket,
    run: @run,
    link,
    taken,
    previous: @last_used(),
    first_session: @first_session,
    phase: :starting,
    owed: Owed {},
  }
}

// As `Session.last_used`.
fn SavedSession.last_used(self) -> Ending? {
  if @link.version == 0 { return @previous }
  Ending { session: @started_as, receipt: @link.receipt(), run: @run }
}

// This leaves out what a peer chose, since no peer should be able to spoil the hub's saves.
fn SavedSession.is_possible(self) -> Bool {
  was_given_no_later(@first_session, @started_as)
    and was_given_no_later(@started_as, @id)
    and (@taken is not some(taken)
      or (is_count(taken.in_flight) and taken.agreed <= taken.in_flight))
    and (not @owes_snapshot or (@link.version == 0 and @id == @started_as))
    and (@previous is not some(ending)
      or (was_given_no_later(@first_session, ending.session)
        and ending.session.count < @started_as.count))
}

// A hub's count goes on rising through restores, so that orders its ids, even those of different
// runs.
fn was_given_no_later(id: Id, later: Id) -> Bool { id == later or id.count < later.count }
