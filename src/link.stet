// One end of a session: its shadow, the shadow's backup, and the edits that aren't acknowledged.
//
// The two ends agree on one history of batches of edits, and a version counts those batches. An end
// has at most one batch in flight, which it repeats until the other end's version has moved past
// it. So a batch is applied only by an end that's at the version it was made for, which then leaves
// that version for good.
//
// Both ends may make a batch for the same version. The peer's wins, and the hub goes back to its
// backup. The hub's changes are still in its working copy, so its next diff finds them again.

part link_save

import ./differ { Differ }

pub type Side = peer | hub
pub type Version = Int where it >= 0

// Picks out edits in a batch. Rejections are reported by position, so that no edit is sent back.
pub type Positions = Set<Size>

// An acknowledgment on its own, with the same meaning as in an Update.
pub data Receipt { version: Version, rejected: Positions }

// All that an end has to say, so that any update makes up for the ones that were lost before it.
pub data Update<Edit: Owned + Copy> {
  // The version that the sender knows both ends have reached, which acknowledges earlier batches.
  version: Version,
  // Which edits didn't fit, if the batch that led to that version was the receiver's.
  rejected: Positions,
  // The batch in flight, which is empty if there isn't one.
  edits: List<Edit>,
  // Of the sender's shadow, which includes those edits.
  checksum: u32,
}

// The version of an end that has merged this update.
pub spec fn Update.version_after(self) -> Int { @version + min(@edits.size, 1) }

// What became of the edits that an update settled.
pub data Report<Edit: Owned + Copy> {
  // The other end's edits that are now in this end's working copy.
  applied: List<Edit> = [],
  // The other end's edits that no longer fit this end's working copy.
  rejected_here: List<Edit> = [],
  // This end's edits that no longer fit the other's. A later update undoes them here, if this one
  // hasn't already.
  rejected_there: List<Edit> = [],
}

pub type Outcome<Edit: Owned + Copy> = ignored | merged(Report<Edit>) | out_of_step

// The caller's patch refused an edit that the caller's diff had just made for that very value.
pub data BadDiff {}

BadDiff is Shown {
  fn text(self) -> Text {
    "diff made an edit that doesn't fit the value that it was made for"
  }
}

pub data Shadow<T: Owned + Copy> { value: T, checksum: u32 }

// Edits in flight, and the shadow that they lead to.
pub data Batch<T: Owned + Copy, Edit: Owned + Copy> { edits: List<Edit>, shadow: Shadow<T> }

// How far an end has got through its session's history.
pub data Position { version: Version, is_last_batch_own: Bool, has_batch_in_flight: Bool }

// Whether two ends can carry on from these positions, which they can't if either has lost its
// record of a batch that the other merged. The checksums alone wouldn't tell two batches that look
// the same.
pub fn Position.is_in_step_with(self, other: Position) -> Bool {
  @version == other.version or @has_just_merged_from(other) or other.has_just_merged_from(self)
}

fn Position.has_just_merged_from(self, other: Position) -> Bool {
  @version - 1 == other.version and other.has_batch_in_flight and not @is_last_batch_own
}

pub type Link<T: Owned + Copy, Edit: Owned + Copy> {
  pub readonly side: Side,
  pub readonly version: Version = 0,
  // The shadow at that version. While a batch is in flight, this is the backup.
  pub readonly agreed: Shadow<T>,
  // Whether the batch that led to that version was this end's.
  pub readonly is_last_batch_own: Bool = false,
  // The edits that didn't fit, if that batch was the other end's.
  pub readonly rejected: Positions = Set(),
  pub readonly in_flight: Batch<T, Edit>? = none,
}

pub fn Link.new(side: Side, differ: Differ<T, Edit>, take value: T) -> Link<T, Edit> {
  checksum = differ.checksum(value)
  Link { side, agreed: Shadow { value, checksum } }
}

pub fn Link.receipt(self) -> Receipt { Receipt { version: @version, rejected: @rejected } }

pub fn Link.position(self) -> Position {
  Position {
    version: @version,
    is_last_batch_own: @is_last_batch_own,
    has_batch_in_flight: @in_flight is not none,
  }
}

// Whether this end has sent every batch of its own that the other end's receipt could count.
pub fn Link.accounts_for(self, receipt: Receipt) -> Bool {
  receipt.version <= @version or (receipt.version - 1 == @version and @in_flight is not none)
}

// Returns the shadow, with any batch in flight applied.
pub fn Link.latest_value(self) -> read T {
  if @in_flight is some(batch) { batch.shadow.value } else { @agreed.value }
}

// Returns the changes that are in no batch yet.
pub fn Link.unsent(self, differ: Differ<T, Edit>, working: T) -> List<Edit> {
  differ.diff(@latest_value(), working)
}

// Whether the other end has acknowledged every change in `working`.
pub fn Link.is_settled(self, differ: Differ<T, Edit>, working: T) -> Bool {
  claim result == not @has_changes(differ, working)

  @in_flight is none and @unsent(differ, working).is_empty()
}

// Whether this end has a change that the other hasn't acknowledged.
pub spec fn Link.has_changes(self, differ: Differ<T, Edit>, working: T) -> Bool {
  @in_flight is not none or differ.diff(@agreed.value, working).size > 0
}

// Returns the next update. If no batch is in flight, it first makes one of the unsent changes.
pub fn Link.send(edit self, differ: Differ<T, Edit>, working: T) -> Update<Edit> fails BadDiff {
  spec changes = differ.diff((old @agreed).value, working)

  claim fails == (old @in_flight is none and not differ.all_fit(@agreed.value, changes))
  claim if fails or old @in_flight is not none { identical(self, old self) }
  claim identical(self, Link { ..old self, in_flight: @in_flight })
  claim if succeeds and old @in_flight is none { identical(@edits_in_flight(), changes) }
  claim if succeeds { @is_described_by(result) }

  if @in_flight is none {
    edits = @unsent(differ, working)
    if not edits.is_empty() {
      // Both ends get their shadows by patching. A copy of the working copy could differ in ways
      // that diff ignores and an app's own checksum doesn't, such as the order of a Map.
      shadow = patched(differ, @agreed.value, edits) else fail BadDiff {}
      @in_flight = Batch { edits, shadow }
    }
  }

  Update {
    version: @version,
    rejected: @rejected,
    edits: @in_flight?.edits else [],
    checksum: @in_flight?.shadow.checksum else @agreed.checksum,
  }
}

pub spec fn Link.is_described_by(self, update: Update<Edit>) -> Bool {
  update.version == @version
    and identical(update.rejected, @rejected)
    and identical(update.edits, @edits_in_flight())
    and update.checksum == @latest_shadow().checksum
}

// Takes an update from the other end. Unless it returns `:merged`, nothing has changed.
pub fn Link.receive(
  edit self,
  differ: Differ<T, Edit>,
  edit working: T,
  update: Update<Edit>,
) -> Outcome<Edit> {
  claim if result is not :merged(_) {
    identical(self, old self) and identical(working, old working)
  }

  // Edits are only applied at the version that they were made for, which is then left behind.
  claim if update.version < old @version { result is :ignored }
  claim if result is :merged(_) {
    @version > old @version and @version == update.version_after()
  }

  claim if result is :merged(_) { identical(working, differ.after(old working, update.edits)) }
  claim if result is :merged(report) {
    (old self).is_true_report(report, differ, old working, update)
  }

  claim if result is :merged(_) { @has_merged(update, differ, old self) }

  // The author will be told of exactly the edits that were rejected here, and of no older ones.
  claim if result is :merged(_) {
    every position: Size {
      @rejected.has(position)
        == (position < update.edits.size
          and not differ.fits_at(old working, update.edits, position))
    }
  }

  claim if result is :merged(report) {
    identical(picked(update.edits, @rejected), report.rejected_here)
  }

  claim (result is :out_of_step) == (old self).disagrees_with(differ, update)
  claim (result is :merged(_)) == (old self).can_merge(differ, update)

  if update.version < @version or @overrules(update) { return :ignored }
  base = @shadow_at(update.version) else return :out_of_step

  if update.edits.is_empty() {
    if base.checksum != update.checksum { return :out_of_step }
    if update.version == @version { return :ignored }
    return :merged(Report { rejected_there: @acknowledge(update) })
  }

  shadow = patched(differ, base.value, update.edits) else return :out_of_step
  if shadow.checksum != update.checksum { return :out_of_step }

  var report = Report<Edit> {}
  if update.version > @version { report.rejected_there = @acknowledge(update) }

  // If a batch is still in flight, it's the hub's, and it has lost.
  @in_flight = none
  @agreed = shadow
  @version += 1
  @is_last_batch_own = false
  @rejected.clear()
  for position, change in update.edits {
    invariant identical(working, differ.after(old working, update.edits[..position]))
    invariant identical(report.applied, differ.accepted(old working, update.edits[..position]))
    invariant identical(report.rejected_here, differ.refused(old working, update.edits[..position]))
    invariant every at: Size {
      @rejected.has(at) == (at < position and not differ.fits_at(old working, update.edits, at))
    }

    if differ.patch(edit working, change) {
      report.applied.push(change)
    } else {
      report.rejected_here.push(change)
      _ = @rejected.add(position)
    }
  }

  proof picks_refused(differ, old working, update.edits, @rejected, update.edits.size)
  :merged(report)
}

// Whether a report says what became of each edit, when this link merges an update into `working`.
pub spec fn Link.is_true_report(
  self,
  report: Report<Edit>,
  differ: Differ<T, Edit>,
  working: T,
  update: Update<Edit>,
) -> Bool {
  identical(report.applied, differ.accepted(working, update.edits))
    and identical(report.rejected_here, differ.refused(working, update.edits))
    and if update.version > @version {
      identical(report.rejected_there, picked(@edits_in_flight(), update.rejected))
    } else {
      report.rejected_there.is_empty()
    }
}

// Whether this link is where `before` gets to by merging an update.
pub spec fn Link.has_merged(
  self,
  update: Update<Edit>,
  differ: Differ<T, Edit>,
  before: Link<T, Edit>,
) -> Bool {
  base = if update.version == before.version { before.agreed } else { before.latest_shadow() }
  @side == before.side
    and @version == update.version_after()
    and @in_flight is none
    and identical(@agreed.value, differ.after(base.value, update.edits))
    and @agreed.checksum == update.checksum
}

// Whether an update has news, and was made for the shadow that this end has.
pub spec fn Link.can_merge(self, differ: Differ<T, Edit>, update: Update<Edit>) -> Bool {
  not @is_past(update) and update.version_after() > @version and not @disagrees_with(differ, update)
}

// Whether an update that isn't out of date was made for a shadow that this end doesn't have.
pub spec fn Link.disagrees_with(self, differ: Differ<T, Edit>, update: Update<Edit>) -> Bool {
  if @is_past(update) { return false }
  if update.version > @version + if @in_flight is none { 0 } else { 1 } { return true }
  base = if update.version == @version { @agreed } else { @latest_shadow() }
  if update.edits.is_empty() { return update.checksum != base.checksum }
  not differ.all_fit(base.value, update.edits)
    or update.checksum != differ.checksum(differ.after(base.value, update.edits))
}

// Whether an update is for an earlier version, or has a batch of the hub's that lost to the peer's.
spec fn Link.is_past(self, update: Update<Edit>) -> Bool {
  do_batches_cross = update.version == @version and update.edits.size > 0 and @in_flight is not none
  update.version < @version or (do_batches_cross and @side == :peer)
}

pub spec fn Link.edits_in_flight(self) -> [Edit] {
  if @in_flight is some(batch) { batch.edits } else { [] }
}

pub spec fn Link.latest_shadow(self) -> Shadow<T> {
  if @in_flight is some(batch) { batch.shadow } else { @agreed }
}

// Moves past the batch in flight, and returns those of its edits that the other end rejected.
fn Link.acknowledge(edit self, update: Update<Edit>) -> List<Edit> {
  Batch { edits, shadow } = @in_flight.take() else panic("there's no batch to acknowledge")
  @agreed = shadow
  @version += 1
  @is_last_batch_own = true
  @rejected.clear()
  edits_at(edits, update.rejected)
}

// Whether the hub sent this update before it had seen the batch that the peer has in flight.
fn Link.overrules(self, update: Update<Edit>) -> Bool {
  @side == :peer
    and @in_flight is not none
    and update.version == @version
    and not update.edits.is_empty()
}

// Returns none for a version that the other end can't have reached.
fn Link.shadow_at(self, version: Version) -> read Shadow<T>? {
  if version == @version { return @agreed }
  batch = try @in_flight
  if version - 1 == @version { batch.shadow } else { none }
}

// Returns none unless every edit fits, as it must if the shadows agree.
pub fn patched<T: Owned + Copy, Edit: Owned + Copy>(
  differ: Differ<T, Edit>,
  base: T,
  edits: [Edit],
) -> Shadow<T>? {
  claim (result is not none) == differ.all_fit(base, edits)
  claim if result is some(shadow) {
    identical(shadow.value, differ.after(base, edits))
      and shadow.checksum == differ.checksum(shadow.value)
  }

  var value = copy base
  for done, change in edits {
    invariant identical(value, differ.after(base, edits[..done]))
    invariant differ.all_fit(base, edits[..done])

    if not differ.patch(edit value, change) { return none }
  }

  checksum = differ.checksum(value)
  Shadow { value, checksum }
}

pub fn edits_at<Edit: Owned + Copy>(edits: [Edit], positions: Positions) -> List<Edit> {
  claim identical(result, picked(edits, positions))

  var found = List<Edit>()
  for position, change in edits {
    if positions.has(position) { found.push(change) }
  }

  found
}

// The edits at those positions, in order.
pub spec fn picked<Edit: Exact>(edits: [Edit], positions: Positions) -> [Edit] {
  last = edits.last() else return []
  earlier = picked(edits[..edits.size - 1], positions)
  if positions.has(edits.size - 1) { earlier + [last] } else { earlier }
}

// Among the first `count` edits, those at the positions that didn't fit are the refused ones.
proof fn picks_refused<T: Owned + Copy, Edit: Owned + Copy>(
  differ: Differ<T, Edit>,
  value: T,
  edits: [Edit],
  positions: Positions,
  count: Int,
) {
  require 0 <= count <= edits.size
  require every at in 0..count { positions.has(at) == not differ.fits_at(value, edits, at) }
  claim identical(picked(edits[..count], positions), differ.refused(value, edits[..count]))

  if count > 0 { picks_refused(differ, value, edits, positions, count - 1) }
}
