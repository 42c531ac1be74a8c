// The sample value that the laws share: a pair of counters, with its diff and patch.

import ../src/differ { Differ }

// How many times each end's user has pressed a button.
pub data Presses { peer: Size = 0, hub: Size = 0 }

// An edit adds to those counts, so one that's applied twice or echoed makes a count too high.
pub data Gain { peer: Difference, hub: Difference }
pub type Difference = Int where -(1 << 56) <= it <= 1 << 56

fn diff(before: Presses, after: Presses) -> List<Gain> {
  if before == after { return [] }
  [Gain { peer: after.peer - before.peer, hub: after.hub - before.hub }]
}

fn patch(edit presses: Presses, gain: Gain) -> Bool {
  peer = Size.of(presses.peer + gain.peer) else return false
  hub = Size.of(presses.hub + gain.hub) else return false
  presses = Presses { peer, hub }
  true
}

pub fn checksum(presses: Presses) -> u32 { u32.wrap(presses.peer ^ presses.hub) }

pub fn differ() -> Differ<Presses, Gain> { Differ { diff, patch, checksum } }

// What a batch of at most one edit does.
pub proof fn effect_of(presses: Presses, edits: [Gain]) {
  spec after = differ().after(presses, edits)

  claim if edits.size == 0 { after == presses }
  claim if edits is [gain]
      and is_size(presses.peer + gain.peer)
      and is_size(presses.hub + gain.hub) {
    differ().all_fit(presses, edits)
      and after.peer == presses.peer + gain.peer
      and after.hub == presses.hub + gain.hub
  }
}

pub spec fn is_size(n: Int) -> Bool { 0 <= n <= 1 << 56 }
