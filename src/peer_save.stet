// Saves a Peer as plain data, and restores it.

part of shadowsync

// A Peer together with its working copy.
pub type PeerSave<T: Owned + Copy, Edit: Owned + Copy> {
  pub readonly working: T,
  request: Id,
  run: Run,
  is_joining: Bool,
  joined: Joined?,
  shadow: T,
  link: SavedLink<Edit>,
  inherited: Inheritance<T, Edit>?,
  revision: u32 = 0,
}

PeerSave is Equal

pub PeerSave<T: Json, Edit: Json> is Json {
  is_saved = true
  version = 2
  fn upgrade(take old: PeerSaveV1<T, Edit>) -> PeerSave<T, Edit> { old.upgraded() }
}

pub PeerSave<T: Bytes<For>, Edit: Bytes<For>> is Bytes {
  is_saved = true
  version = 2
  fn upgrade(take old: PeerSaveV1<T, Edit>) -> PeerSave<T, Edit> { old.upgraded() }
}

// A PeerSave that was written without versions. Earlier releases wrote those, with no `revision`.
// But today's saves are written that way too inside a record that doesn't say `is_saved`, and they
// have to keep their revision if the app marks that record later.
data PeerSaveV1<T: Owned + Copy, Edit: Owned + Copy> {
  working: T,
  request: Id,
  run: Run,
  is_joining: Bool,
  joined: Joined?,
  shadow: T,
  link: SavedLink<Edit>,
  inherited: Inheritance<T, Edit>?,
  revision: u32 = 0,
}

pub PeerSaveV1<T: Coded<F>, Edit: Coded<F>> is Coded { working as working_name<(T, Edit), F> }

fn PeerSaveV1.upgraded(take self) -> PeerSave<T, Edit> {
  PeerSaveV1 { working, request, run, is_joining, joined, shadow, link, inherited, revision } =
    take self
  PeerSave { working, request, run, is_joining, joined, shadow, link, inherited, revision }
}

// Returns a save of the peer and its working copy.
pub fn Peer.save(self, working: T) -> PeerSave<T, Edit> {
  PeerSave {
    working,
    request: @request,
    run: @run,
    is_joining: @state is :joining(_),
    joined: @joined,
    shadow: @link.agreed.value,
    link: @link.save(),
    inherited: @inherited,
    revision: @differ.revision,
  }
}

// Returns the saved peer and its working copy. The peer's earlier run must have stopped.
pub fn Peer.restore(take differ: Differ<T, Edit>, save: PeerSave<T, Edit>) -> (Peer<T, Edit>, T)
    fails BadSave uses Random {
  claim succeeds == (save.is_possible() and save.link.is_possible() and save.fits(old differ))
  claim if succeeds and save.revision == (old differ).revision {
    identical(result.0.link.save(), save.link)
  }

  // An upgraded peer keeps its batch in flight, but sends no edits until it has a new session.
  claim if succeeds and save.revision < (old differ).revision {
    result.0.state is :joining(_)
      and result.0.link.version == save.link.version
      and identical(result.0.link.edits_in_flight(), save.link.edits_in_flight())
  }

  claim if succeeds {
    (peer, working) = result
    identical(working, save.working)
      and identical(peer.link.agreed.value, save.shadow)
      and peer.state is not :live(_) | :joining(none)
  }

  // So a save doesn't grow with each run.
  claim if succeeds {
    result.0.inherited is some(inherited) and inherited.changes.size <= 3
  }

  if not save.is_possible() { fail :contradiction }
  link = save.restored_link(differ)
  inherited = save.inheritance(differ, link)

  // The hub won't accept this ticket, but the one that it offers instead can only be for this run.
  ticket = Id.first()
  state: State = if save.can_resume(differ) { :resuming(ticket, none) } else { :joining(ticket) }
  peer = Peer {
    differ,
    request: save.request,
    state,
    joined: save.joined,
    link,
    run: Run { ..save.run, restores: save.run.restores + 1, own: ticket.run },
    inherited,
  }

  (peer, save.working)
}

fn PeerSave.restored_link(self, differ: Differ<T, Edit>) -> Link<T, Edit> fails BadSave {
  if @revision > differ.revision { fail :wrong_checksum }
  if @revision == differ.revision {
    Link.restore(:peer, differ, @shadow, @link)
  } else {
    Link.restore_upgraded(:peer, differ, @shadow, @link)
  }
}

// No session outlasts an upgrade. The link then only serves to tell which changes the hub lacks.
fn PeerSave.can_resume(self, differ: Differ<T, Edit>) -> Bool {
  not @is_joining and @revision == differ.revision
}

// Adds the changes of the run that made this save to any that it had inherited itself.
fn PeerSave.inheritance(
  self,
  differ: Differ<T, Edit>,
  link: Link<T, Edit>,
) -> Inheritance<T, Edit> {
  var changes: List<RunChanges<Edit>> = @inherited?.changes else []
  edits = match @inherited {
    some(earlier) => differ.diff(earlier.working, @working)
    none => link.unsent(differ, @working)
  }

  if not edits.is_empty() { changes.push(RunChanges { run: @run, edits }) }
  var inherited = Inheritance { changes, working: @working }
  inherited.join_later_runs(differ, link)
  inherited
}

// Whether the batch in flight applies to the shadow, and the checksums are right or out of date.
spec fn PeerSave.fits(self, differ: Differ<T, Edit>) -> Bool {
  if @revision < differ.revision { return differ.all_fit(@shadow, @link.edits_in_flight()) }
  @revision == differ.revision and @link.fits(differ, @shadow)
}

fn PeerSave.is_possible(self) -> Bool {
  runs = (@inherited?.changes else []).map(changes => changes.run) + [@run]
  is_count(@request.count)
    and runs.all(run => run.first == @request.run and is_count(run.restores))
    and runs.map(run => run.restores).is_sorted()
    and (@joined is not none or (@is_joining and @link.version == 0 and @link.in_flight is none))
}
