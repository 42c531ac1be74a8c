// One end of a session: its shadow, the shadow's backup, and the edits that aren't acknowledged.
//
// The two ends agree on one history of batches of edits, and a version counts those batches. An end
// has at most one batch in flight, which it repeats until the other end's version has moved past
// it. So a batch is applied only by an end that's at the version it was made for, which then leaves
// that version for good.
//
// Both ends may make a batch for the same version. The peer's wins, and the hub goes back to its
// backup. The hub's changes are still in its working copy, so its next diff finds them again.

import ./differ { Differ }

pub type Side = peer | hub
pub type Version = Int where it >= 0

// All that an end has to say, so that any update makes up for the ones that were lost before it.
pub data Update<Edit: Owned + Copy> {
  // The version that the sender knows both ends have reached, which acknowledges earlier batches.
  version: Version,
  // The batch in flight, which is empty if there isn't one.
  edits: List<Edit>,
  // Of the sender's shadow, which includes those edits.
  checksum: u32,
}

// What became of the edits that an update settled.
pub data Report<Edit: Owned + Copy> {
  // The other end's edits that are now in this end's working copy.
  applied: List<Edit> = [],
  // The other end's edits that no longer fit this end's working copy.
  rejected_here: List<Edit> = [],
}

pub type Outcome<Edit: Owned + Copy> = ignored | merged(Report<Edit>) | out_of_step

// The local changes that the other end isn't known to have when a session is over.
pub data Leftovers<Edit: Owned + Copy> { unconfirmed: List<Edit> = [], unsent: List<Edit> }

// The caller's patch refused an edit that the caller's diff had just made for that very value.
pub data BadDiff {}

BadDiff is Shown {
  fn text(self) -> Text {
    "diff made an edit that doesn't fit the value that it was made for"
  }
}

pub data Shadow<T: Owned + Copy> { value: T, checksum: u32 }

// Edits in flight, and the shadow that they lead to.
type Batch<T: Owned + Copy, Edit: Owned + Copy> { edits: List<Edit>, shadow: Shadow<T> }

pub type Link<T: Owned + Copy, Edit: Owned + Copy> {
  side: Side,
  pub readonly version: Version = 0,
  // The shadow at that version. While a batch is in flight, this is the backup.
  pub readonly agreed: Shadow<T>,
  in_flight: Batch<T, Edit>? = none,
}

pub fn Link.new(side: Side, differ: Differ<T, Edit>, take value: T) -> Link<T, Edit> {
  checksum = differ.checksum(value)
  Link { side, agreed: Shadow { value, checksum } }
}

pub fn Link.has_batch_in_flight(self) -> Bool { @in_flight is not none }

// Returns the changes that are in no batch yet.
pub fn Link.unsent(self, differ: Differ<T, Edit>, working: T) -> List<Edit> {
  match @in_flight {
    some(batch) => differ.diff(batch.shadow.value, working)
    none => differ.diff(@agreed.value, working)
  }
}

// Sorts out the peer's changes, given the version at which the hub ended the session, if it's
// known.
pub fn Link.leftovers(
  self,
  differ: Differ<T, Edit>,
  working: T,
  ended_at: Version?,
) -> Leftovers<Edit> {
  batch = @in_flight else return Leftovers { unsent: @unsent(differ, working) }
  match ended_at {
    none => Leftovers { unconfirmed: batch.edits, unsent: @unsent(differ, working) }
    some(version) if version > @version => Leftovers { unsent: @unsent(differ, working) }
    // The batch never arrived, so its changes count as unsent too.
    some(_) => Leftovers { unsent: differ.diff(@agreed.value, working) }
  }
}

// Returns the next update. If no batch is in flight, it first makes one of the unsent changes.
pub fn Link.send(edit self, differ: Differ<T, Edit>, working: T) -> Update<Edit> fails BadDiff {
  if @in_flight is none {
    edits = @unsent(differ, working)
    if not edits.is_empty() {
      // Both ends get their shadows by patching. A copy of the working copy could differ in ways
      // that diff ignores and the checksum doesn't, such as the order of a Map.
      shadow = patched(differ, @agreed.value, edits) else fail BadDiff {}
      @in_flight = Batch { edits, shadow }
    }
  }

  match @in_flight {
    some(batch) => Update { version: @version, edits: batch.edits, checksum: batch.shadow.checksum }
    none => Update { version: @version, edits: [], checksum: @agreed.checksum }
  }
}

// Takes an update from the other end. Unless it returns `:merged`, nothing has changed.
pub fn Link.receive(
  edit self,
  differ: Differ<T, Edit>,
  edit working: T,
  update: Update<Edit>,
) -> Outcome<Edit> {
  if update.version < @version or @overrules(update) { return :ignored }
  base = @shadow_at(update.version) else return :out_of_step

  if update.edits.is_empty() {
    if base.checksum != update.checksum { return :out_of_step }
    if update.version == @version { return :ignored }
    @agreed =
      (@in_flight.take() else panic("only a batch in flight leads to a later version")).shadow
    @version = update.version
    return :merged(Report {})
  }

  shadow = patched(differ, base.value, update.edits) else return :out_of_step
  if shadow.checksum != update.checksum { return :out_of_step }

  // A batch that was in flight has either been acknowledged, or is the hub's and has lost.
  @in_flight = none
  @agreed = shadow
  @version = update.version + 1
  :merged(merge(differ, edit working, update.edits))
}

// Whether the hub sent this update before it had seen the batch that the peer has in flight.
fn Link.overrules(self, update: Update<Edit>) -> Bool {
  @side == :peer
    and @in_flight is not none
    and update.version == @version
    and not update.edits.is_empty()
}

// Returns none for a version that the other end can't have reached.
fn Link.shadow_at(self, version: Version) -> read Shadow<T>? {
  if version == @version { return @agreed }
  batch = try @in_flight
  if version - 1 == @version { batch.shadow } else { none }
}

// Returns none unless every edit fits, as it must if the shadows agree.
fn patched<T: Owned + Copy, Edit: Owned + Copy>(
  differ: Differ<T, Edit>,
  base: T,
  edits: [Edit],
) -> Shadow<T>? {
  var value = copy base
  for change in edits {
    if not differ.patch(edit value, change) { return none }
  }

  checksum = differ.checksum(value)
  Shadow { value, checksum }
}

fn merge<T: Owned + Copy, Edit: Owned + Copy>(
  differ: Differ<T, Edit>,
  edit working: T,
  edits: [Edit],
) -> Report<Edit> {
  var report = Report<Edit> {}
  for change in edits {
    if differ.patch(edit working, change) {
      report.applied.push(change)
    } else {
      report.rejected_here.push(change)
    }
  }

  report
}
