// What an onlooker knows about one peer and the hub, from their messages and reports alone. It
// follows each batch of edits, and expects both ends to tell the same story about it.

import shadowsync { Id, Report, Resync, ToHub, ToPeer, Update }
import ./board { Board, Change, patch }

// A batch is known by its session and the version that it was made for.
type BatchKey = (Id, Int)

data Flight { key: BatchKey, edits: List<Change> }

// The batches that one end has merged.
type Inbox {
  merged: Set<BatchKey> = Set(),
  // The edits that didn't fit, for each batch whose author hasn't been told yet.
  untold: Map<BatchKey, List<Change>> = Map(),
}

fn Inbox.merge(
  edit self,
  session: Id,
  update: Update<Change>,
  report: Report<Change>,
  before: Board,
  after: Board,
) {
  var board = copy before, applied = List<Change>(), rejected = List<Change>()
  for change in update.edits {
    if patch(edit board, change) { applied.push(change) } else { rejected.push(change) }
  }

  expect after == board and report.applied == applied and report.rejected_here == rejected
  if update.edits.is_empty() { return }
  expect @merged.add((session, update.version))
  @untold[(session, update.version)] = rejected
}

// Returns what the author of a batch has to be told, which is nothing if it has been told already.
fn Inbox.tell(edit self, key: BatchKey) -> List<Change> { @untold.swap_remove(key) else [] }

pub type Ledger {
  at_hub: Inbox = Inbox {},
  at_peer: Inbox = Inbox {},
  // The batch that the peer has sent, and whose fate it hasn't been told.
  flight: Flight? = none,
  // The batches that a resync handed back, which the hub must never merge after that.
  handed_back: Set<BatchKey> = Set(),
  // The sessions that the hub has offered since it last restarted or removed the peer.
  remembered: Set<Id> = Set(),
}

pub fn Ledger.new() -> Ledger { Ledger {} }

pub fn Ledger.peer_sent(edit self, message: ToHub<Change>) {
  :update(session, update) = message else return
  sent: Flight? = if update.edits.is_empty() {
    none
  } else {
    Flight { key: (session, update.version), edits: update.edits }
  }

  expect @flight is none or sent == @flight
  @flight = sent
}

pub fn Ledger.hub_sent(edit self, message: ToPeer<Board, Change>) {
  if message is :snapshot(snapshot) { _ = @remembered.add(snapshot.session) }
}

pub fn Ledger.hub_merged(
  edit self,
  message: ToHub<Change>,
  report: Report<Change>,
  before: Board,
  after: Board,
) {
  :update(session, update) = message else panic("only an update can be merged")
  expect update.edits.is_empty() or not @handed_back.has((session, update.version))
  @at_hub.merge(session, update, report, before, after)
  expect report.rejected_there == @at_peer.tell((session, update.version - 1))
}

pub fn Ledger.peer_merged(
  edit self,
  message: ToPeer<Board, Change>,
  report: Report<Change>,
  before: Board,
  after: Board,
) {
  :update(session, update) = message else panic("only an update can be merged")
  @at_peer.merge(session, update, report, before, after)
  expect report.rejected_there == @at_hub.tell((session, update.version - 1))
  if @flight.take() is some(flight) { expect @at_hub.merged.has(flight.key) }
}

pub fn Ledger.peer_resynced(edit self, resync: Resync<Board, Change>) {
  flight = @flight.take() else {
    expect resync.rejected_there.is_empty() and resync.unconfirmed.is_empty()
    return
  }

  _ = @handed_back.add(flight.key)
  if resync.unconfirmed.is_empty() {
    expect resync.rejected_there == @at_hub.tell(flight.key)
  } else {
    expect not @remembered.has(flight.key.0)
    expect resync.unconfirmed == flight.edits and resync.rejected_there.is_empty()
  }
}

pub fn Ledger.hub_forgot(edit self) { @remembered.clear() }
pub fn Ledger.peer_restarted(edit self) { @flight = none }

// Whether the peer has sent this title, and is waiting to hear what became of it.
pub fn Ledger.is_in_flight(self, title: Str) -> Bool {
  @flight is some(flight) and flight.edits.any(change => change is :retitle(_, to) and to == title)
}

// Returns the peer's edits in flight, unless the hub has merged them.
pub fn Ledger.undelivered(self) -> List<Change> {
  if @flight is some(flight) and not @at_hub.merged.has(flight.key) { flight.edits } else { [] }
}

// Whether each end has been told what became of every batch that the other merged.
pub fn Ledger.is_all_told(self) -> Bool { @at_hub.untold.is_empty() and @at_peer.untold.is_empty() }
