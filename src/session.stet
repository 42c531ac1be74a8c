// What the hub keeps for one peer.

part of shadowsync

internal type Session<T: Owned + Copy, Edit: Owned + Copy> {
  // It gets a new id each time that it's resumed.
  internal readonly id: Id,
  internal readonly started_as: Id,
  // The peer's request that started it, and its ticket if it had asked to resume.
  internal readonly request: Id,
  internal readonly ticket: Id?,
  // The peer's run that started it, or last resumed it.
  internal readonly run: Run,
  internal readonly link: Link<T, Edit>,
  internal readonly taken: Taken,
  // These two are as in a Snapshot.
  internal readonly previous: Ending?,
  internal readonly first_session: Id,
  internal readonly phase: Phase,
  internal readonly owed: Owed,
}

internal type Phase =
  // The peer hasn't been heard from in this session. A late request may have started it, and then
  // the peer is in another, with no reason to speak.
  | starting
  // The peer has sent an update in this session, or has resumed it.
  | live
  // The hub has been restored. The session neither merges nor sends edits until it's resumed, since
  // the peer may have gone further with the hub's earlier run.
  | suspended

// The answers that the peer's messages have called for, in the order that they're sent. Each is to
// a different message, which may be a late one, so any of them can be owed together, in any phase.
internal data Owed {
  // An offer of a new ticket, in place of this stale one.
  offer_for: Id? = none,
  // Each request gets one snapshot, so a peer that has gone away isn't sent one after another.
  snapshot: Bool = false,
  // An update, even one with no edits.
  update: Bool = false,
}

// Returns the next update. The session mustn't be suspended.
fn Session.send(edit self, differ: Differ<T, Edit>, working: T, edit clock: Int) -> Update<Edit> {
  is_repeat = @link.in_flight is not none
  update = @link.send(differ, working)
  if not is_repeat { @taken.note_diff(edit clock, update.edits.is_empty()) }
  @owed.update = false
  update
}

// Takes an update that bears this session's id.
fn Session.receive(
  edit self,
  differ: Differ<T, Edit>,
  edit working: T,
  update: Update<Edit>,
) -> links.Outcome<Edit> {
  // Only a peer that has the snapshot knows that id.
  @owed.snapshot = false
  if @phase == :suspended { return :ignored }
  @phase = :live

  // Edits are acknowledged each time that they arrive, since the last answer may have been lost.
  if not update.edits.is_empty() { @owed.update = true }
  is_acknowledgment = update.version > @link.version
  outcome = @link.receive(differ, edit working, update)
  if outcome is :merged(_) and is_acknowledgment { @taken.note_acknowledgment() }
  outcome
}

// What the hub makes of a request to resume.
type Verdict =
  // The session goes on, with the ticket as its id.
  | granted
  // It's a repeat, from a peer that has missed the update which said so.
  | granted_already
  // The peer gets a new session, and its snapshot.
  | refused
  // It's a repeat of the request that led to this session, from a peer that may lack the snapshot.
  | refused_already
  // It may be a late one from a run that has stopped, so it mustn't disturb the session. The peer
  // is only offered a new ticket.
  | stale

// `next_id` is the first id that the hub hasn't given out.
fn Session.judge(self, resume: Resume, next_id: Id, is_out_of_step: Bool) -> Verdict {
  if resume.ticket == @id {
    // Only the session's own peer knows its id. It has missed the answer, or has left since.
    if resume.from is none { :refused } else { :granted_already }
  } else if @ticket == resume.ticket {
    :refused_already
  } else if resume.ticket.count <= @id.count or not resume.ticket.is_before(next_id) {
    :stale
  } else if @can_resume(resume.from) and not is_out_of_step {
    :granted
  } else {
    :refused
  }
}

fn Session.can_resume(self, from: Bookmark?) -> Bool {
  from is some(bookmark)
    and bookmark.session == @started_as
    and bookmark.position.is_in_step_with(@link.position())
}

// An update that bears the ticket tells the peer that the session has been resumed.
fn Session.carry_on(edit self, resume: Resume) {
  @id = resume.ticket
  @run = resume.run
  @phase = :live
  @owed = Owed { update: true }
}

// The snapshot may have been lost, unless the session has moved on from it.
fn Session.repeat_snapshot(edit self) { @owed.snapshot = @is_at_start() }

fn Session.is_at_start(self) -> Bool { @link.version == 0 and @id == @started_as }

fn Session.snapshot(self, revision: u32) -> Snapshot<T> {
  Snapshot {
    request: @ticket else @request,
    session: @id,
    value: @link.agreed.value,
    checksum: with_revision(@link.agreed.checksum, revision),
    previous: @previous,
    first_session: @first_session,
  }
}

// A session in which nothing was merged may be one that the peer never heard of, so it mustn't push
// out the receipt that the peer is waiting for.
fn Session.last_used(self) -> Ending? {
  if @link.version == 0 {
    @previous
  } else {
    Ending { session: @started_as, receipt: @link.receipt(), run: @run }
  }
}
