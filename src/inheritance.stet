// What a restored Peer keeps of its earlier runs' changes.

part of shadowsync

// The changes that were in no batch when a Peer was saved. Another run may have sent them since, so
// they're kept apart from later ones until the hub has answered.
internal data Inheritance<T: Owned + Copy, Edit: Owned + Copy> {
  // Oldest first. There are several if the peer was saved again before the hub answered. All but
  // the last fit in turn, from the link's latest shadow.
  changes: List<RunChanges<Edit>>,
  // The working copy as it was restored.
  working: T,
}

// The changes of any more runs than this are joined, so that a save doesn't grow with each run.
const runs_kept_apart = 2

// Joined changes go by the first of their runs, so they're in doubt if any of them is.
internal data RunChanges<Edit: Owned + Copy> { run: Run, edits: List<Edit> }

// Puts the net change in place of the later runs' changes. That starts sooner if a run's don't fit,
// as when the app's patch would refuse them.
fn Inheritance.join_later_runs(edit self, differ: Differ<T, Edit>, link: Link<T, Edit>) {
  if @changes.size < 2 { return }
  var value = copy link.latest_value(), kept = 0
  for changes in @changes[..min(runs_kept_apart, @changes.size - 1)] {
    var next = copy value
    if not differ.apply(edit next, changes.edits).is_empty() { break }
    value = next
    kept += 1
  }

  @changes.truncate(kept + 1)
  @changes[kept].edits = differ.diff(value, @working)
}

// Returns the working copy as it was after the first `count` of the changes.
fn Inheritance.value_after(self, count: Size, differ: Differ<T, Edit>, link: Link<T, Edit>) -> T {
  if count == @changes.size { return @working }
  var value = copy link.latest_value()
  if not differ.apply(edit value, edits_in(@changes[..count])).is_empty() {
    panic("these fitted when the peer was restored")
  }

  value
}

fn edits_in<Edit: Owned + Copy>(runs: [RunChanges<Edit>]) -> List<Edit> {
  runs.flat_map(changes => changes.edits)
}
