// Keeps track of how old a hub's shadows are, so that a save can put like shadows together. Syncing
// doesn't depend on it.

part of shadowsync

// When a link's shadows were taken from the working copy, by the hub's `clock`. Only the peer's own
// edits have changed them since.
internal data Taken { agreed: Int, in_flight: Int }

fn Taken.at(time: Int) -> Taken { Taken { agreed: time, in_flight: time } }

fn Taken.now(edit clock: Int) -> Taken {
  clock += 1
  Taken.at(clock)
}

// The agreed shadow has just been compared with the working copy. If they were the same, it's as
// good as new. If not, only the shadow of the batch in flight is.
fn Taken.note_diff(edit self, edit clock: Int, were_same: Bool) {
  now = Taken.now(edit clock)
  if were_same { self = now } else { @in_flight = now.in_flight }
}

// The shadow of the batch in flight has become the agreed one.
fn Taken.note_acknowledgment(edit self) { @agreed = @in_flight }
