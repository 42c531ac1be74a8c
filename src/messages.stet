// What a peer and its hub say to each other.

part of shadowsync

// Names a request or a session. A Peer or a Hub draws its run at random when it's made, and counts
// from there, so a late message from before a restart can't be taken for a new one.
pub data Id { run: Int, count: Int }

// The run is below 2^53, so that it survives a relay that parses JSON numbers as floats.
fn Id.first() -> Id { Id { run: clock.random_id(1 << 53), count: 0 } }

fn Id.next(self) -> Id { Id { run: @run, count: @count + 1 } }

// Ids of different runs have no order.
internal fn Id.is_before(self, other: Id) -> Bool { @run == other.run and @count < other.count }

pub type ToHub<Edit: Owned + Copy> = join(request: Id) | update(session: Id, update: Update<Edit>)

pub type ToPeer<T: Owned + Copy, Edit: Owned + Copy> =
  | snapshot(Snapshot<T>)
  | update(session: Id, update: Update<Edit>)
  // Asks the peer to join again, if it's still in this session.
  | resync(session: Id)

ToHub<Edit: Json> is Json
ToHub<Edit: Bytes<For>> is Bytes
ToPeer<T: Json, Edit: Json> is Json
ToPeer<T: Bytes<For>, Edit: Bytes<For>> is Bytes

// The hub's answer to a request to join. Its value is the new session's first shadow.
pub data Snapshot<T: Owned + Copy> {
  request: Id,
  session: Id,
  value: T,
  checksum: u32,
  // How the peer's last session ended, of those since `first_session` in which the hub merged
  // anything. There may be unused ones after it, which a late request can start.
  previous: Ending?,
  // The earliest session that the hub remembers under this peer's name. A hub of an older release
  // leaves it out.
  first_session: Id? = none,
}

// What a peer keeps from the snapshot that started its session.
pub data Joined { session: Id, first_session: Id? }

fn Snapshot.joined(self) -> Joined { Joined { session: @session, first_session: @first_session } }

// Returns the hub's last receipt for the session that a peer was in, if the hub knows it.
fn Snapshot.receipt_for(self, last_joined: Joined?) -> Receipt? {
  joined = try last_joined
  if @previous is some(ending) and not ending.session.is_before(joined.session) {
    return if ending.session == joined.session { ending.receipt } else { none }
  }

  // If the hub has remembered this peer all along, then it merged nothing in that session.
  if @remembers(joined) { Receipt { version: 0, rejected: Set() } } else { none }
}

fn Snapshot.remembers(self, joined: Joined) -> Bool {
  joined.first_session is not none and joined.first_session == @first_session
}

// Where a session stood when the hub dropped it. The hub applies nothing from it after that.
pub data Ending { session: Id, receipt: Receipt }
