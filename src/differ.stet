// What the package knows about the caller's value: how to diff it, patch it and checksum it.

import json { Json }
import ./checksum { json_checksum }

// The functions have to be the same at both ends.
pub data Differ<T: Owned + Copy, Edit: Owned + Copy> {
  // Returns the edits that turn the first value into the second when they're applied in order. The
  // list has to be empty if the two are the same. Each edit fits or is rejected on its own, so keep
  // them small. The other end's edits decide the values, so this mustn't panic on any that `patch`
  // can lead to.
  diff: fn(T, T) -> List<Edit>,

  // Applies an edit and returns true, or else leaves the value alone and returns false. The value
  // may have changed since the edit was made, and the edit comes from the network, so this mustn't
  // panic on any edit.
  patch: fn(edit T, Edit) -> Bool,

  // Summarizes a value, so that the ends can tell when their shadows disagree.
  checksum: fn(T) -> u32,

  // Raise this in each release that changes the type of the value or of its edits. Saves of an
  // earlier revision can then be restored, and ends with different revisions don't sync.
  revision: u32 = 0,
}

// Makes a Differ whose checksum is a hash of the value's JSON, which ignores the order of its Maps
// and Sets. If that order matters, or the value has no JSON or contains itself, write
// `Differ { diff, patch, checksum }`.
pub fn Differ.new<T: Owned + Copy + Json, Edit: Owned + Copy>(
  take diff: fn(T, T) -> List<Edit>,
  take patch: fn(edit T, Edit) -> Bool,
  revision: u32 = 0,
) -> Differ<T, Edit> {
  Differ { diff, patch, checksum: json_checksum, revision }
}

// What a snapshot's checksum is sent as, so that a peer with another revision refuses it, even one
// from before revisions. The odd factor spreads them out, since an app's checksums may be small.
pub fn with_revision(checksum: u32, revision: u32) -> u32 { checksum +% revision *% 0x9e3779b9 }

claim every checksum: u32, one: u32, other: u32 {
  (with_revision(checksum, one) == with_revision(checksum, other)) == (one == other)
}

// Applies each edit that fits, in order, and returns those that don't.
pub fn Differ.apply(self, edit value: T, edits: [Edit]) -> List<Edit> {
  claim identical(value, @after(old value, edits))
  claim identical(result, @refused(old value, edits))

  var rejected = List<Edit>()
  for done, change in edits {
    invariant identical(value, @after(old value, edits[..done]))
    invariant identical(rejected, @refused(old value, edits[..done]))

    if not @patch(edit value, change) { rejected.push(change) }
  }

  rejected
}

// What a value becomes when each of the edits is tried on it once, in order.
pub spec fn Differ.after(self, value: T, edits: [Edit]) -> T {
  last = edits.last() else return value
  @tried(@after(value, edits[..edits.size - 1]), last)
}

// The edits that fit when their turn comes.
pub spec fn Differ.accepted(self, value: T, edits: [Edit]) -> [Edit] {
  last = edits.last() else return []
  earlier = @accepted(value, edits[..edits.size - 1])
  if @fits_at(value, edits, edits.size - 1) { earlier + [last] } else { earlier }
}

// The edits that don't.
pub spec fn Differ.refused(self, value: T, edits: [Edit]) -> [Edit] {
  last = edits.last() else return []
  earlier = @refused(value, edits[..edits.size - 1])
  if @fits_at(value, edits, edits.size - 1) { earlier } else { earlier + [last] }
}

pub spec fn Differ.all_fit(self, value: T, edits: [Edit]) -> Bool {
  every i, change in edits { @fits(@after(value, edits[..i]), change) }
}

// Whether there's an edit at that position, and it fits when its turn comes.
pub spec fn Differ.fits_at(self, value: T, edits: [Edit], position: Int) -> Bool {
  edits.get(position) is some(change) and @fits(@after(value, edits[..position]), change)
}

fn Differ.fits(self, value: T, change: Edit) -> Bool {
  var changed = copy value
  @patch(edit changed, change)
}

fn Differ.tried(self, value: T, change: Edit) -> T {
  var changed = copy value
  _ = @patch(edit changed, change)
  changed
}
