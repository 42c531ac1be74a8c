// Saves many shadows in little room, as a chain of differences that starts at the working copy.

import ./differ { Differ }
import ./link { BadSave, Shadow, patched }

// A shadow, as the edits that make it from the one before. It's only kept whole if diff can't lead
// there exactly, as when the checksum notices something that diff ignores.
pub type Packed<T: Owned + Copy, Edit: Owned + Copy> = edits(List<Edit>) | whole(T)

pub data Packing<T: Owned + Copy, Edit: Owned + Copy> {
  chain: List<Packed<T, Edit>>,
  // Where each shadow is in the chain. Those that are the same share a place.
  places: List<Size>,
}

// `times` says when each shadow was taken from the working copy.
pub fn pack<T: Owned + Copy, Edit: Owned + Copy>(
  differ: Differ<T, Edit>,
  working: T,
  shadows: [read Shadow<T>],
  times: [Int],
) -> Packing<T, Edit> {
  require times.size == shadows.size

  // The chain goes back to the oldest shadow, and then follows the working copy's history, so it
  // passes each change once in each direction. Diffs couldn't find that order, since nothing says
  // how large an edit is.
  order = List.filled_by(shadows.size, at => at).sorted_by(at => times[at])

  var chain = List<Packed<T, Edit>>(), places = List<Size>.filled(shadows.size, 0)
  var last = Shadow { value: working, checksum: differ.checksum(working) }
  var latest_by_checksum = Map<u32, Size>()
  for at in order {
    shadow = shadows[at]
    if latest_by_checksum.get(shadow.checksum) is some(twin)
        and are_same(differ, shadows[twin], shadow) {
      places[at] = places[twin]
      continue
    }

    latest_by_checksum[shadow.checksum] = at
    places[at] = chain.size
    edits = differ.diff(last.value, shadow.value)
    if patched(differ, last.value, edits) is some(rebuilt) and are_same(differ, rebuilt, shadow) {
      chain.push(:edits(edits))
      last = rebuilt
    } else {
      chain.push(:whole(shadow.value))
      last = shadow
    }
  }

  Packing { chain, places }
}

// Returns the value at each place in a chain.
pub fn unpack<T: Owned + Copy, Edit: Owned + Copy>(
  differ: Differ<T, Edit>,
  working: T,
  chain: [Packed<T, Edit>],
) -> List<T> fails BadSave {
  var values = List<T>(), last = copy working
  for packed in chain {
    match packed {
      :edits(edits) => if not differ.apply(edit last, edits).is_empty() { fail :contradiction }
      :whole(value) => last = value
    }

    values.push(last)
  }

  values
}

// Checksums can collide, and an app whose value only grows may have a diff that never takes away.
fn are_same<T: Owned + Copy, Edit: Owned + Copy>(
  differ: Differ<T, Edit>,
  one: Shadow<T>,
  other: Shadow<T>,
) -> Bool {
  one.checksum == other.checksum
    and differ.diff(one.value, other.value).is_empty()
    and differ.diff(other.value, one.value).is_empty()
}
