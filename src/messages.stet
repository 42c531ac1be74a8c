// What a peer and its hub say to each other.

part of shadowsync

// A run is the life of one Peer or Hub, from when it's made or restored until it stops. Each run
// draws a random number to go by. An Id holds just that number, and a Run adds a Peer's history.

// Names a request or a session. Each run counts its own, so a late message from before a restart
// can't be taken for a new one.
pub data Id {
  // The number of the run that gave it out.
  run: Int,
  count: Int,
}

// The number is below 2^53, so that it survives a relay that parses JSON numbers as floats.
fn Id.first() -> Id { Id { run: clock.random_id(1 << 53), count: 0 } }

fn Id.next(self) -> Id { Id { run: @run, count: @count + 1 } }

// Ids of different runs have no order.
internal fn Id.is_before(self, other: Id) -> Bool { @run == other.run and @count < other.count }

// One run of a Peer, and where it came from.
pub data Run {
  // The number of the run that made the Peer.
  first: Int,
  // How many restores have led from there to this run.
  restores: Int,
  // This run's number.
  own: Int,
}

// The run of a Peer that has never been restored, and that made this request.
fn Run.of(request: Id) -> Run { Run { first: request.run, restores: 0, own: request.run } }

// Whether this run may have held the other's changes, by being that run or coming from its saves.
// Another Peer's run says nothing of what went before it.
fn Run.may_come_from(self, other: Run) -> Bool {
  self == other or @restores > other.restores or @first != other.first
}

pub type ToHub<Edit: Owned + Copy> =
  | join(request: Id)
  | update(session: Id, update: Update<Edit>)
  | resume(Resume)

pub type ToPeer<T: Owned + Copy, Edit: Owned + Copy> =
  | snapshot(Snapshot<T>)
  | update(session: Id, update: Update<Edit>)
  // Asks the peer to join again, if it's still in this session.
  | resync(session: Id)
  // Asks the peer to resume with a new ticket, if `to` is still its session or its ticket.
  | offer(to: Id, ticket: Id)

ToHub<Edit: Json> is Json
ToHub<Edit: Bytes<For>> is Bytes
ToPeer<T: Json, Edit: Json> is Json
ToPeer<T: Bytes<For>, Edit: Bytes<For>> is Bytes

// Asks to carry on a session after an end has been restored. If the two are still in step, the
// ticket becomes the session's id, which shuts out every update from before. If not, the hub sends
// a snapshot.
//
// The hub gives out the tickets in order, so it can tell a late request from a new one. A peer's
// own count can't do that, since it goes back with the peer's save.
pub data Resume {
  ticket: Id,
  // The peer's latest request to join. Earlier ones are late.
  request: Id,
  run: Run,
  // This is none if the peer wants a snapshot in any case.
  from: Bookmark?,
}

// Where a peer is, in the session that started with that id.
pub data Bookmark { session: Id, position: Position }

// The hub's answer to a request to join, or to one to resume that it can't grant. Its value is the
// new session's first shadow.
pub data Snapshot<T: Owned + Copy> {
  // Or the ticket, if the request was to resume.
  request: Id,
  session: Id,
  value: T,
  // Of the value and the hub's revision.
  checksum: u32,
  // How the peer's last session ended, of those since `first_session` in which the hub merged
  // anything. There may be unused ones after it, which a late request can start.
  previous: Ending?,
  // The earliest session that the hub remembers under this peer's name. A hub of an older release
  // leaves it out.
  first_session: Id? = none,
}

// What a peer keeps from the snapshot that started its session.
pub data Joined { session: Id, first_session: Id?, previous_session: Id? }

fn Snapshot.joined(self) -> Joined {
  Joined { session: @session, first_session: @first_session, previous_session: @previous?.session }
}

// Ids have no order across a restore of the hub, so the session just before is known by name.
fn Joined.came_after(self, session: Id) -> Bool {
  session.is_before(@session) or @previous_session == session
}

// Returns the hub's last receipt for the session that a peer was in, if the hub knows it.
fn Snapshot.receipt_for(self, last_joined: Joined?) -> Receipt? {
  joined = try last_joined
  if @previous is some(ending) and not joined.came_after(ending.session) {
    return if ending.session == joined.session { ending.receipt } else { none }
  }

  // If the hub has remembered this peer all along, then it merged nothing in that session.
  if @remembers(joined) { Receipt { version: 0, rejected: Set() } } else { none }
}

// Whether the hub may have merged changes that a peer made in this run. The last run that it merged
// anything from is enough to tell, since an app that goes back to a save discards the later ones.
fn Snapshot.may_have_merged(self, run: Run, last_joined: Joined?) -> Bool {
  joined = last_joined else return true
  last = @previous?.run else return true
  not @remembers(joined) or last.may_come_from(run)
}

fn Snapshot.remembers(self, joined: Joined) -> Bool {
  joined.first_session is not none and joined.first_session == @first_session
}

// Where a session stood when the hub dropped it. The hub applies nothing from it after that. Here a
// session goes by the id that it started with.
pub data Ending {
  session: Id,
  receipt: Receipt,
  // The peer's last run in it. A hub of an older release leaves this out.
  run: Run? = none,
}
