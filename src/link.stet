// One end of a session: its shadow, the shadow's backup, and the edits that aren't acknowledged.
//
// The two ends agree on one history of batches of edits, and a version counts those batches. An end
// has at most one batch in flight, which it repeats until the other end's version has moved past
// it. So a batch is applied only by an end that's at the version it was made for, which then leaves
// that version for good.
//
// Both ends may make a batch for the same version. The peer's wins, and the hub goes back to its
// backup. The hub's changes are still in its working copy, so its next diff finds them again.

import ./differ { Differ }

pub type Side = peer | hub
pub type Version = Int where it >= 0

// Picks out edits in a batch. Rejections are reported by position, so that no edit is sent back.
pub type Positions = Set<Size>

// An acknowledgment on its own, with the same meaning as in an Update.
pub data Receipt { version: Version, rejected: Positions }

// All that an end has to say, so that any update makes up for the ones that were lost before it.
pub data Update<Edit: Owned + Copy> {
  // The version that the sender knows both ends have reached, which acknowledges earlier batches.
  version: Version,
  // Which edits didn't fit, if the batch that led to that version was the receiver's.
  rejected: Positions,
  // The batch in flight, which is empty if there isn't one.
  edits: List<Edit>,
  // Of the sender's shadow, which includes those edits.
  checksum: u32,
}

// The version of an end that has merged this update.
pub spec fn Update.version_after(self) -> Int { @version + min(@edits.size, 1) }

// What became of the edits that an update settled.
pub data Report<Edit: Owned + Copy> {
  // The other end's edits that are now in this end's working copy.
  applied: List<Edit> = [],
  // The other end's edits that no longer fit this end's working copy.
  rejected_here: List<Edit> = [],
  // This end's edits that no longer fit the other's. A later update undoes them here, if this one
  // hasn't already.
  rejected_there: List<Edit> = [],
}

pub type Outcome<Edit: Owned + Copy> = ignored | merged(Report<Edit>) | out_of_step

// The local changes that the other end isn't known to have when a session is over.
pub data Leftovers<Edit: Owned + Copy> {
  rejected: List<Edit> = [],
  unconfirmed: List<Edit> = [],
  unsent: List<Edit>,
}

// The caller's patch refused an edit that the caller's diff had just made for that very value.
pub data BadDiff {}

BadDiff is Shown {
  fn text(self) -> Text {
    "diff made an edit that doesn't fit the value that it was made for"
  }
}

pub data Shadow<T: Owned + Copy> { value: T, checksum: u32 }

// Edits in flight, and the shadow that they lead to.
pub data Batch<T: Owned + Copy, Edit: Owned + Copy> { edits: List<Edit>, shadow: Shadow<T> }

pub type Link<T: Owned + Copy, Edit: Owned + Copy> {
  pub readonly side: Side,
  pub readonly version: Version = 0,
  // The shadow at that version. While a batch is in flight, this is the backup.
  pub readonly agreed: Shadow<T>,
  // The edits that didn't fit, if the batch that led to that version was the other end's.
  rejected: Positions = Set(),
  pub readonly in_flight: Batch<T, Edit>? = none,
}

pub fn Link.new(side: Side, differ: Differ<T, Edit>, take value: T) -> Link<T, Edit> {
  checksum = differ.checksum(value)
  Link { side, agreed: Shadow { value, checksum } }
}

pub fn Link.receipt(self) -> Receipt { Receipt { version: @version, rejected: @rejected } }

// Returns the changes that are in no batch yet.
pub fn Link.unsent(self, differ: Differ<T, Edit>, working: T) -> List<Edit> {
  match @in_flight {
    some(batch) => differ.diff(batch.shadow.value, working)
    none => differ.diff(@agreed.value, working)
  }
}

// Sorts out the peer's changes, given the hub's last receipt for the session, if there is one.
pub fn Link.leftovers(
  self,
  differ: Differ<T, Edit>,
  working: T,
  last_receipt: Receipt?,
) -> Leftovers<Edit> {
  batch = @in_flight else return Leftovers { unsent: @unsent(differ, working) }
  match last_receipt {
    none => Leftovers { unconfirmed: batch.edits, unsent: @unsent(differ, working) }
    some(receipt) if receipt.version > @version => Leftovers {
      rejected: edits_at(batch.edits, receipt.rejected),
      unsent: @unsent(differ, working),
    }
    // The batch never arrived, so its changes count as unsent too.
    some(_) => Leftovers { unsent: differ.diff(@agreed.value, working) }
  }
}

// Returns the next update. If no batch is in flight, it first makes one of the unsent changes.
pub fn Link.send(edit self, differ: Differ<T, Edit>, working: T) -> Update<Edit> fails BadDiff {
  if @in_flight is none {
    edits = @unsent(differ, working)
    if not edits.is_empty() {
      // Both ends get their shadows by patching. A copy of the working copy could differ in ways
      // that diff ignores and the checksum doesn't, such as the order of a Map.
      shadow = patched(differ, @agreed.value, edits) else fail BadDiff {}
      @in_flight = Batch { edits, shadow }
    }
  }

  Update {
    version: @version,
    rejected: @rejected,
    edits: @in_flight?.edits else [],
    checksum: @in_flight?.shadow.checksum else @agreed.checksum,
  }
}

// Takes an update from the other end. Unless it returns `:merged`, nothing has changed.
pub fn Link.receive(
  edit self,
  differ: Differ<T, Edit>,
  edit working: T,
  update: Update<Edit>,
) -> Outcome<Edit> {
  claim if result is not :merged(_) {
    identical(self, old self) and identical(working, old working)
  }

  // Edits are only applied at the version that they were made for, which is then left behind.
  claim if update.version < old @version { result is :ignored }
  claim if result is :merged(_) {
    @version > old @version and @version == update.version_after()
  }

  claim if result is :merged(_) { identical(working, differ.after(old working, update.edits)) }
  claim if result is :merged(report) {
    report.applied.size + report.rejected_here.size == update.edits.size
      and @agreed.checksum == update.checksum
  }

  if update.version < @version or @overrules(update) { return :ignored }
  base = @shadow_at(update.version) else return :out_of_step

  if update.edits.is_empty() {
    if base.checksum != update.checksum { return :out_of_step }
    if update.version == @version { return :ignored }
    return :merged(Report { rejected_there: @acknowledge(update) })
  }

  shadow = patched(differ, base.value, update.edits) else return :out_of_step
  if shadow.checksum != update.checksum { return :out_of_step }

  var report = Report<Edit> {}
  if update.version > @version { report.rejected_there = @acknowledge(update) }

  // If a batch is still in flight, it's the hub's, and it has lost.
  @in_flight = none
  @agreed = shadow
  @version += 1
  @rejected.clear()
  for position, change in update.edits {
    invariant identical(working, differ.after(old working, update.edits[..position]))

    if differ.patch(edit working, change) {
      report.applied.push(change)
    } else {
      report.rejected_here.push(change)
      _ = @rejected.add(position)
    }
  }

  :merged(report)
}

// Moves past the batch in flight, and returns those of its edits that the other end rejected.
fn Link.acknowledge(edit self, update: Update<Edit>) -> List<Edit> {
  Batch { edits, shadow } = @in_flight.take() else panic("there's no batch to acknowledge")
  @agreed = shadow
  @version += 1
  @rejected.clear()
  edits_at(edits, update.rejected)
}

// Whether the hub sent this update before it had seen the batch that the peer has in flight.
fn Link.overrules(self, update: Update<Edit>) -> Bool {
  @side == :peer
    and @in_flight is not none
    and update.version == @version
    and not update.edits.is_empty()
}

// Returns none for a version that the other end can't have reached.
fn Link.shadow_at(self, version: Version) -> read Shadow<T>? {
  if version == @version { return @agreed }
  batch = try @in_flight
  if version - 1 == @version { batch.shadow } else { none }
}

// Returns none unless every edit fits, as it must if the shadows agree.
fn patched<T: Owned + Copy, Edit: Owned + Copy>(
  differ: Differ<T, Edit>,
  base: T,
  edits: [Edit],
) -> Shadow<T>? {
  claim (result is not none) == differ.all_fit(base, edits)
  claim if result is some(shadow) {
    identical(shadow.value, differ.after(base, edits))
      and shadow.checksum == differ.checksum(shadow.value)
  }

  var value = copy base
  for done, change in edits {
    invariant identical(value, differ.after(base, edits[..done]))
    invariant differ.all_fit(base, edits[..done])

    if not differ.patch(edit value, change) { return none }
  }

  checksum = differ.checksum(value)
  Shadow { value, checksum }
}

fn edits_at<Edit: Owned + Copy>(edits: [Edit], positions: Positions) -> List<Edit> {
  var picked = List<Edit>()
  for position, change in edits {
    if positions.has(position) { picked.push(change) }
  }

  picked
}
