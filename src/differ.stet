// What the package knows about the caller's value: how to diff it, patch it and checksum it.

import json { Json }
import xxh

// The functions have to be the same at both ends.
pub data Differ<T: Owned + Copy, Edit: Owned + Copy> {
  // Returns the edits that turn the first value into the second when they're applied in order. The
  // list has to be empty if the two are the same. Each edit fits or is rejected on its own, so keep
  // them small.
  diff: fn(T, T) -> List<Edit>,

  // Applies an edit and returns true, or else leaves the value alone and returns false. The value
  // may have changed since the edit was made, and the edit comes from the network, so this mustn't
  // panic on any edit.
  patch: fn(edit T, Edit) -> Bool,

  // Summarizes a value, so that the ends can tell when their shadows disagree.
  checksum: fn(T) -> u32,
}

// Makes a Differ whose checksum is a hash of the value's JSON. For a value that has no JSON or that
// contains itself, write `Differ { diff, patch, checksum }`.
pub fn Differ.new<T: Owned + Copy + Json, Edit: Owned + Copy>(
  take diff: fn(T, T) -> List<Edit>,
  take patch: fn(edit T, Edit) -> Bool,
) -> Differ<T, Edit> {
  Differ { diff, patch, checksum: json_checksum }
}

fn json_checksum<T: Json>(value: T) -> u32 { xxh.xxh32(json.encode(value)) }

// Applies each edit that fits, in order, and returns those that don't.
pub fn Differ.apply(self, edit value: T, edits: [Edit]) -> List<Edit> {
  var rejected = List<Edit>()
  for change in edits {
    if not @patch(edit value, change) { rejected.push(change) }
  }

  rejected
}

// What a value becomes when each of the edits is tried on it once, in order.
pub spec fn Differ.after(self, value: T, edits: [Edit]) -> T {
  last = edits.last() else return value
  @tried(@after(value, edits[..edits.size - 1]), last)
}

pub spec fn Differ.all_fit(self, value: T, edits: [Edit]) -> Bool {
  every i, change in edits { @fits(@after(value, edits[..i]), change) }
}

fn Differ.fits(self, value: T, change: Edit) -> Bool {
  var changed = copy value
  @patch(edit changed, change)
}

fn Differ.tried(self, value: T, change: Edit) -> T {
  var changed = copy value
  _ = @patch(edit changed, change)
  changed
}
