// The value that the tests share, with its diff and patch.

import bytes { Bytes }
import json { Json }
import shadowsync { Differ }

// Changes to the title can conflict. Changes to the tallies always fit, so one that was applied
// twice would show.
pub data Board is Json, Bytes { title: Text = "", tallies: Map<Text, Int> = Map() }

pub type Change = retitle(before: Text, after: Text) | add(name: Text, amount: Int)
pub Change is Json, Bytes

pub fn Board.tally(self, name: Str) -> Int { @tallies.get(name) else 0 }

pub fn Board.add(edit self, name: Str, amount: Int) {
  @tallies.get_or_insert(name, 0) += amount
  if @tally(name) == 0 { _ = @tallies.swap_remove(name) }
}

pub fn diff(before: Board, after: Board) -> List<Change> {
  var changes = List<Change>()
  if before.title != after.title { changes.push(:retitle(before.title, after.title)) }
  for name, tally in after.tallies {
    if tally != before.tally(name) { changes.push(:add(name, tally - before.tally(name))) }
  }

  for name, tally in before.tallies {
    if not after.tallies.has(name) { changes.push(:add(name, -tally)) }
  }

  changes
}

pub fn patch(edit board: Board, change: Change) -> Bool {
  match change {
    :retitle(before, after) => {
      if board.title != before { return false }
      board.title = after
    }
    :add(name, amount) => board.add(name, amount)
  }

  true
}

pub fn differ() -> Differ<Board, Change> { Differ.new(diff, patch) }

// With this, only the protocol can tell that two shadows differ.
pub fn no_checksum(_board: Board) -> u32 { 0 }

pub fn higher_checksum(board: Board) -> u32 { differ().checksum(board) +% 1 }
