// What a peer and its hub say to each other.

part of shadowsync

// Names a request or a session. A Peer or a Hub draws its run at random when it's made, and counts
// from there, so a late message from before a restart can't be taken for a new one.
pub data Id { run: Int, count: Int }

// The run is below 2^53, so that it survives a relay that parses JSON numbers as floats.
fn Id.first() -> Id { Id { run: clock.random_id(1 << 53), count: 0 } }

fn Id.next(self) -> Id { Id { run: @run, count: @count + 1 } }

// Ids of different runs have no order.
fn Id.is_before(self, other: Id) -> Bool { @run == other.run and @count < other.count }

pub type ToHub<Edit: Owned + Copy> = join(request: Id) | update(session: Id, update: Update<Edit>)

pub type ToPeer<T: Owned + Copy, Edit: Owned + Copy> =
  | snapshot(Snapshot<T>)
  | update(session: Id, update: Update<Edit>)
  // Asks the peer to join again, if it's still in this session.
  | resync(session: Id)

ToHub<Edit: Json> is Json
ToHub<Edit: Bytes<For>> is Bytes
ToPeer<T: Json, Edit: Json> is Json
ToPeer<T: Bytes<For>, Edit: Bytes<For>> is Bytes

// The hub's answer to a request to join. Its value is the new session's first shadow.
pub data Snapshot<T: Owned + Copy> {
  request: Id,
  session: Id,
  value: T,
  checksum: u32,
  // How the peer's previous session ended, if the hub still had it.
  previous: Ending?,
}

// Returns the hub's last receipt for the session that a peer was in, if the hub knows it.
fn Snapshot.receipt_for(self, session: Id?) -> Receipt? {
  ending = try @previous
  if ending.session == session { ending.receipt } else { none }
}

// Where a session stood when the hub dropped it. The hub applies nothing from it after that.
pub data Ending { session: Id, receipt: Receipt }
