// The end that joins a hub, and takes the hub's value when it does.

part of shadowsync

pub type PeerOutcome<T: Owned + Copy, Edit: Owned + Copy> =
  // The message was a repeat, was out of date, or had no news for the app.
  | ignored
  | merged(Report<Edit>)
  // The shadows disagree. The working copy is as it was, and `send` now asks for a full resync.
  | out_of_step
  // The working copy has been replaced with the hub's value.
  | resynced(Resync<T, Edit>)

// What a full resync took out of the working copy.
pub data Resync<T: Owned + Copy, Edit: Owned + Copy> {
  // Edits that no longer fit the hub's working copy, and hadn't been reported yet.
  rejected_there: List<Edit>,
  // Edits that were sent to a hub which has since restarted or forgotten this peer. They may or may
  // not be in its value, so applying them again could apply them twice. They came before `unsent`.
  unconfirmed: List<Edit>,
  // Local changes that the hub hasn't applied, and never will. It's safe to apply them again.
  unsent: List<Edit>,
  // The working copy as it was.
  replaced: T,
}

spec fn Resync.leftovers(self) -> Leftovers<Edit> {
  Leftovers { rejected: @rejected_there, unconfirmed: @unconfirmed, unsent: @unsent }
}

internal type State =
  // It waits for a snapshot, which it asks for by its ticket if it has one.
  | joining(ticket: Id?)
  // It waits to hear whether its session can go on. Until then, its link stays as it is.
  | resuming(ticket: Id)
  | live(session: Id)

// It can't be copied, since an earlier copy wouldn't know what had been sent after it, and would
// repeat or lose edits if it were put back.
pub unique type Peer<T: Owned + Copy, Edit: Owned + Copy> {
  internal readonly differ: Differ<T, Edit>,
  // The latest request to join.
  internal readonly request: Id,
  internal readonly state: State = :joining(none),
  // From the latest snapshot that it took.
  internal readonly joined: Joined? = none,
  // While the peer is joining, this only serves to tell which changes are unsent.
  internal readonly link: Link<T, Edit>,
}

// The hub's value will replace `working`, and changes made between now and then are handed back.
pub fn Peer.new(take differ: Differ<T, Edit>, working: T) -> Peer<T, Edit> uses Random {
  link = Link.new(:peer, differ, working)
  Peer { differ, request: Id.first(), link }
}

// Returns the next message for the hub. Call it periodically, even if nothing has changed, since
// that's how edits are acknowledged and lost messages are made up for.
pub fn Peer.send(edit self, working: T) -> ToHub<Edit> fails BadDiff {
  claim if old @state is :joining(none) { succeeds and result is :join(_) }
  claim if old @state is :joining(some(_)) {
    succeeds and result is :resume(asked) and asked.from is none
  }

  claim if old @state is not :live(_) { identical(@link, old @link) }
  claim if old @state is :live(session) and succeeds {
    result is :update(id, update) and id == session and @link.is_described_by(update)
  }

  match @state {
    :joining(none) => :join(@request)
    :joining(some(ticket)) => :resume(Resume { ticket, request: @request, from: none })
    :resuming(ticket) => :resume(Resume { ticket, request: @request, from: @bookmark() })
    :live(session) => :update(session, @link.send(@differ, working))
  }
}

// Takes a message from the hub, and brings its edits into `working`.
pub fn Peer.receive(edit self, edit working: T, message: ToPeer<T, Edit>) -> PeerOutcome<T, Edit> {
  claim if result is :ignored | :out_of_step { identical(working, old working) }
  claim if result is :merged(_) {
    message is :update(_, update) and identical(working, @differ.after(old working, update.edits))
  }

  claim if message is :update(session, update) {
    if (old self).is_listening_to(session) {
      (result is :merged(_)) == (old @link).can_merge(@differ, update)
        and (result is :out_of_step) == (old @link).disagrees_with(@differ, update)
        and if result is :merged(report) {
          (old @link).is_true_report(report, @differ, old working, update)
            and @link.has_merged(update, @differ, old @link)
            and identical(links.picked(update.edits, @link.rejected), report.rejected_here)
        }
    } else {
      result is :ignored
    }
  }

  claim if result is :ignored { identical(@link, old @link) }
  claim if result is :ignored and message is not :offer(_, _) and old @state is not :resuming(_) {
    identical(self, old self)
  }

  claim if result is :out_of_step { @state is :joining(_) }
  claim if result is :resynced(resync) {
    message is :snapshot(snapshot)
      and identical(working, snapshot.value)
      and identical(resync.replaced, old working)
  }

  claim (result is :resynced(_))
    == (message is :snapshot(snapshot)
      and (old self).awaited_snapshot() == snapshot.request
      and snapshot.checksum == @differ.checksum(snapshot.value))

  claim if result is :resynced(resync) and message is :snapshot(snapshot) {
    (old @link).is_sorted_out(
      resync.leftovers(),
      @differ,
      old working,
      snapshot.receipt_for(old @joined),
    )
  }

  match message {
    :snapshot(snapshot) if @awaited_snapshot() == snapshot.request =>
      @start_session(edit working, snapshot)
    :update(session, update) if @is_listening_to(session) => {
      @state = :live(session)
      @receive_update(edit working, update)
    }
    :resync(session) if @state == :live(session) => @leave()
    :offer(to, ticket) => {
      @take_offer(to, ticket)
      :ignored
    }
    :snapshot(_) | :update(_, _) | :resync(_) => :ignored
  }
}

// Whether the hub has acknowledged every local change.
pub fn Peer.is_settled(self, working: T) -> Bool {
  @state is :live(_) and @link.in_flight is none and @link.unsent(@differ, working).is_empty()
}

fn Peer.bookmark(self) -> Bookmark? {
  Bookmark { session: (try @joined).session, position: @link.position() }
}

// Returns the request that a snapshot has to answer.
fn Peer.awaited_snapshot(self) -> Id? {
  match @state {
    :joining(ticket) => ticket else @request
    :resuming(ticket) => ticket
    :live(_) => none
  }
}

// An update that bears the peer's ticket says that the session has been resumed.
fn Peer.is_listening_to(self, session: Id) -> Bool {
  @state is :live(id) | :resuming(id) and id == session
}

fn Peer.take_offer(edit self, to: Id, ticket: Id) {
  match @state {
    :joining(some(id)) if id == to => @state = :joining(ticket)
    :resuming(id) | :live(id) if id == to => @state = :resuming(ticket)
    :joining(_) | :resuming(_) | :live(_) => {}
  }
}

fn Peer.receive_update(edit self, edit working: T, update: Update<Edit>) -> PeerOutcome<T, Edit> {
  match @link.receive(@differ, edit working, update) {
    :ignored => :ignored
    :merged(report) => :merged(report)
    :out_of_step => @leave()
  }
}

fn Peer.leave(edit self) -> PeerOutcome<T, Edit> {
  @state = :joining(none)
  @request = @request.next()
  :out_of_step
}

fn Peer.start_session(edit self, edit working: T, snapshot: Snapshot<T>) -> PeerOutcome<T, Edit> {
  link = Link.new(:peer, @differ, snapshot.value)
  if link.agreed.checksum != snapshot.checksum {
    if @state is :resuming(ticket) { @state = :joining(ticket) }
    return :out_of_step
  }

  last_receipt = snapshot.receipt_for(@joined)
  Leftovers { rejected, unconfirmed, unsent } = @link.leftovers(@differ, working, last_receipt)
  @link = link
  @state = :live(snapshot.session)
  @joined = snapshot.joined()
  :resynced(Resync {
    rejected_there: rejected,
    unconfirmed,
    unsent,
    replaced: replace(edit working, snapshot.value),
  })
}

internal spec fn Peer.latest_request(self) -> Id { @request }

// Whether the session that a request started has reached a version or has ended. Either is
// final.
internal spec fn Peer.has_reached(self, request: Id, id: Id, version: Int) -> Bool {
  if @request == request {
    @state == :live(id) and @link.version >= version
  } else {
    request.is_before(@request) and @state != :live(id)
  }
}
