// The end that joins a hub, and takes the hub's value when it does.

part of shadowsync

pub type PeerOutcome<T: Owned + Copy, Edit: Owned + Copy> =
  // The message was a repeat, was out of date, or had no news for the app.
  | ignored
  | merged(Report<Edit>)
  // The shadows disagree. The working copy is as it was, and `send` now asks for a full resync.
  | out_of_step
  // The working copy has been replaced with the hub's value.
  | resynced(Resync<T, Edit>)

internal type State =
  // It waits for a snapshot, which it asks for by its ticket if it has one.
  | joining(ticket: Id?)
  // It waits to hear whether its session can go on. Until then, its link stays as it is.
  | resuming(ticket: Id, first_to_speak: Side?)
  | live(session: Id)

// What has come from the hub since the peer last sent: nothing, nothing that needs an answer, or
// something that does.
internal type Turn = sent | heard | owes_answer

// It can't be copied, since an earlier copy wouldn't know what had been sent after it, and would
// repeat or lose edits if it were put back.
pub unique type Peer<T: Owned + Copy, Edit: Owned + Copy> {
  internal readonly differ: Differ<T, Edit>,
  // The latest request to join.
  internal readonly request: Id,
  internal readonly state: State = :joining(none),
  // From the latest snapshot that it took.
  internal readonly joined: Joined? = none,
  // While the peer is joining, this only serves to tell which changes are unsent.
  internal readonly link: Link<T, Edit>,
  internal readonly run: Run,
  internal readonly inherited: Inheritance<T, Edit>? = none,
  internal readonly turn: Turn = :sent,
}

// The hub's value will replace `working`, and changes made between now and then are handed back.
pub fn Peer.new(take differ: Differ<T, Edit>, working: T) -> Peer<T, Edit> uses Random {
  link = Link.new(:peer, differ, working)
  request = Id.first()
  Peer { differ, request, link, run: Run.of(request) }
}

// Whether the peer has anything to tell the hub. If it hasn't, the app can skip `send`.
pub fn Peer.needs_to_send(self, working: T) -> Bool {
  claim if @state is not :live(_) or @link.has_changes(@differ, working) { result }

  @turn == :owes_answer or not @is_settled(working)
}

// Returns the next message for the hub. Call it periodically, at least while `needs_to_send` says
// so, since that's how edits are acknowledged and lost messages are made up for.
pub fn Peer.send(edit self, working: T) -> ToHub<Edit> fails BadDiff {
  claim if old @state is :joining(none) { succeeds and result is :join(_) }
  claim if old @state is :joining(some(_)) {
    succeeds and result is :resume(asked) and asked.from is none
  }

  claim if old @state is not :live(_) { identical(@link, old @link) }
  claim if old @state is :live(session) and succeeds {
    result is :update(id, update) and id == session and @link.is_described_by(update)
  }

  // So a peer never goes on talking for the sake of an answer that it has given.
  claim @needs_to_send(working) == (@state is not :live(_) or @link.has_changes(@differ, working))

  @turn = :sent
  match @state {
    :joining(none) => :join(@request)
    :joining(some(ticket)) => :resume(Resume { ticket, request: @request, run: @run, from: none })
    :resuming(ticket, _) => {
      @note_speaker(:peer)
      :resume(Resume { ticket, request: @request, run: @run, from: @bookmark() })
    }
    :live(session) => :update(session, @link.send(@differ, working))
  }
}

// Takes a message from the hub, and brings its edits into `working`.
pub fn Peer.receive(edit self, edit working: T, message: ToPeer<T, Edit>) -> PeerOutcome<T, Edit> {
  claim if result is :ignored | :out_of_step { identical(working, old working) }
  claim if result is :merged(_) {
    message is :update(_, update) and identical(working, @differ.after(old working, update.edits))
  }

  claim if message is :update(session, update) {
    if old @state == :live(session)
        or old @state == :resuming(session, :hub)
        or old @state == :resuming(session, none) {
      (result is :merged(_)) == (old @link).can_merge(@differ, update)
        and (result is :out_of_step) == (old @link).disagrees_with(@differ, update)
        and if result is :merged(report) {
          (old @link).is_true_report(report, @differ, old working, update)
            and @link.has_merged(update, @differ, old @link)
            and identical(links.picked(update.edits, @link.rejected), report.rejected_here)
        }
    } else {
      result is :ignored
    }
  }

  claim if result is :ignored { identical(@link, old @link) }
  claim if result is :ignored
      and message is not :offer(_, _)
      and old @state is not :resuming(_, _) {
    identical(self, Peer { ..old self, turn: @turn })
  }

  // Edits are answered, even if they're a repeat.
  claim if message is :update(_, update) and not update.edits.is_empty() { @needs_to_send(working) }

  claim if result is :out_of_step { @state is :joining(_) }
  claim if result is :resynced(resync) {
    message is :snapshot(snapshot)
      and identical(working, snapshot.value)
      and identical(resync.replaced, old working)
  }

  claim (result is :resynced(_))
    == (message is :snapshot(snapshot)
      and (old self).awaited_snapshot() == snapshot.request
      and snapshot.checksum == with_revision(@differ.checksum(snapshot.value), @differ.revision))

  claim if result is :resynced(resync) and message is :snapshot(snapshot) {
    receipt = snapshot.receipt_for(old @joined)
    if old @inherited is none or (receipt is some(last) and (old @link).accounts_for(last)) {
      resync.leftovers().is_sorted_out(old @link, @differ, old working, receipt)
    }
  }

  // If the hub has forgotten a restored peer, all of the save's changes are unconfirmed, and only
  // those made since are unsent.
  claim if result is :resynced(resync)
      and message is :snapshot(snapshot)
      and old @inherited is some(inherited)
      and snapshot.receipt_for(old @joined) is none
      and not (old @joined is some(joined) and snapshot.remembers(joined)) {
    identical(resync.unconfirmed, (old @link).edits_in_flight() + edits_in(inherited.changes))
      and identical(resync.unsent, @differ.diff(inherited.working, old working))
  }

  if @turn != :owes_answer {
    @turn = if @calls_for_answer(message) { :owes_answer } else { :heard }
  }

  @note_speaker(:hub)
  match message {
    :snapshot(snapshot) if @awaited_snapshot() == snapshot.request =>
      @start_session(edit working, snapshot)
    :update(session, update) if @state == :live(session) =>
      @receive_update(edit working, session, update)
    // An update that bears the peer's ticket says that the session has been resumed.
    :update(session, update) if @state is :resuming(ticket, first) and ticket == session => {
      @state = :live(session)
      @inherited = none

      // Who wins a conflict depends on whose edits go first, and resuming mustn't change that.
      if first == :peer { :ignored } else { @receive_update(edit working, session, update) }
    }
    :resync(session) if @state == :live(session) => @leave(session)
    :offer(to, ticket) => {
      @take_offer(to, ticket)
      :ignored
    }
    :snapshot(_) | :update(_, _) | :resync(_) => :ignored
  }
}

// Whether the hub has acknowledged every local change.
pub fn Peer.is_settled(self, working: T) -> Bool {
  @state is :live(_) and @link.is_settled(@differ, working)
}

// Whether a hub that sent this message may be waiting to hear from the peer.
fn Peer.calls_for_answer(self, message: ToPeer<T, Edit>) -> Bool {
  // A hub that speaks of another session is told of this one. It may have gone back to an older
  // save, or taken a late request to join.
  :update(session, update) = message else return true
  if not @is_in(session) { return true }

  // Edits are acknowledged each time that they arrive, since the last answer may have been lost.
  if not update.edits.is_empty() { return true }

  // If the answer to the snapshot was lost, the hub repeats an empty update. One alone doesn't
  // count, or a hub that answers every message would keep the peer talking.
  update.version == 0 and @turn != :sent
}

// Whether the peer is in this session, or will be once the hub has resumed it.
fn Peer.is_in(self, session: Id) -> Bool {
  @state is :live(id) | :resuming(id, _) and id == session
}

fn Peer.bookmark(self) -> Bookmark? {
  Bookmark { session: (try @joined).session, position: @link.position() }
}

// Returns the request that a snapshot has to answer.
fn Peer.awaited_snapshot(self) -> Id? {
  match @state {
    :joining(ticket) => ticket else @request
    :resuming(ticket, _) => ticket
    :live(_) => none
  }
}

fn Peer.note_speaker(edit self, side: Side) {
  if @state is :resuming(ticket, none) { @state = :resuming(ticket, side) }
}

fn Peer.take_offer(edit self, to: Id, ticket: Id) {
  match @state {
    :joining(some(id)) if id == to => @state = :joining(ticket)
    :resuming(id, first) if id == to => @state = :resuming(ticket, first)
    :live(id) if id == to => @state = :resuming(ticket, :hub)
    :joining(_) | :resuming(_, _) | :live(_) => {}
  }
}

fn Peer.receive_update(
  edit self,
  edit working: T,
  session: Id,
  update: Update<Edit>,
) -> PeerOutcome<T, Edit> {
  match @link.receive(@differ, edit working, update) {
    :ignored => :ignored
    :merged(report) => :merged(report)
    :out_of_step => @leave(session)
  }
}

fn Peer.leave(edit self, session: Id) -> PeerOutcome<T, Edit> {
  // A restored peer joins by ticket, since an earlier run may have used its next request already.
  @state = :joining(if @run.restores > 0 { session } else { none })
  @request = @request.next()
  :out_of_step
}

fn Peer.start_session(edit self, edit working: T, snapshot: Snapshot<T>) -> PeerOutcome<T, Edit> {
  link = Link.new(:peer, @differ, snapshot.value)
  if with_revision(link.agreed.checksum, @differ.revision) != snapshot.checksum {
    if @state is :resuming(ticket, _) { @state = :joining(ticket) }
    return :out_of_step
  }

  Leftovers { rejected, unconfirmed, unsent } = @leftovers(working, snapshot)
  @link = link
  @state = :live(snapshot.session)
  @joined = snapshot.joined()
  @inherited = none
  :resynced(Resync {
    rejected_there: rejected,
    unconfirmed,
    unsent,
    replaced: replace(edit working, snapshot.value),
  })
}

// Whether the peer has never been restored, and holds no ticket.
internal spec fn Peer.joins_by_request(self) -> Bool {
  @run.restores == 0 and @state is :joining(none) | :live(_)
}

// Whether the session that a request started has reached a version or has ended. Either is
// final.
internal spec fn Peer.has_reached(self, request: Id, id: Id, version: Int) -> Bool {
  if @request == request {
    @state == :live(id) and @link.version >= version
  } else {
    request.is_before(@request) and @state != :live(id)
  }
}
