import json
import xxh
import /tests/board { Board, Change, differ }

type End { differ: Differ<Board, Change>, link: Link<Board, Change>, board: Board = Board {} }

fn End.new(side: Side, take own: Differ<Board, Change> = differ()) -> End {
  link = Link.new(side, own, Board {})
  End { differ: own, link }
}

fn End.send(edit self) -> Update<Change> { @link.send(@differ, @board) }

fn End.receive(edit self, update: Update<Change>) -> Outcome<Change> {
  @link.receive(@differ, edit @board, update)
}

test "an edit is applied once, and isn't echoed" {
  var peer = End(:peer), hub = End(:hub)
  peer.board.add("tea", 2)
  update = peer.send()
  expect hub.receive(update) == :merged(Report { applied: [:add("tea", 2)] })
  expect hub.receive(update) == :ignored
  expect hub.board.tally("tea") == 2
  expect hub.send().edits.is_empty()
}

test "a batch is repeated until it's acknowledged, and later changes wait for that" {
  var peer = End(:peer), hub = End(:hub)
  peer.board.add("tea", 2)
  first = peer.send()
  _ = hub.receive(first)
  peer.board.add("tea", 5)
  expect peer.send() == first
  expect peer.receive(hub.send()) == :merged(Report {})
  expect peer.send().edits == [:add("tea", 5)]
}

test "when batches cross, the hub goes back to its backup and sends its change again" {
  var peer = End(:peer), hub = End(:hub)
  peer.board.add("tea", 1)
  hub.board.add("jam", 1)
  from_peer = peer.send()
  from_hub = hub.send()
  expect peer.receive(from_hub) == :ignored
  expect hub.receive(from_peer) == :merged(Report { applied: [:add("tea", 1)] })
  expect peer.receive(hub.send()) == :merged(Report { applied: [:add("jam", 1)] })
  expect peer.receive(from_hub) == :ignored
  expect peer.board == hub.board
}

test "an edit that no longer fits is reported at both ends, and then undone for its author" {
  var peer = End(:peer), hub = End(:hub)
  peer.board.title = "Lunch"
  peer.board.add("tea", 1)
  hub.board.title = "Supper"
  expect hub.receive(peer.send())
    == :merged(Report { applied: [:add("tea", 1)], rejected_here: [:retitle("", "Lunch")] })
  _ = hub.send()  // This is lost.
  answer = hub.send()
  expect peer.receive(answer) == :merged(Report {
    applied: [:retitle("Lunch", "Supper")],
    rejected_there: [:retitle("", "Lunch")],
  })

  expect peer.receive(answer) == :ignored
  expect peer.board.title == "Supper" and peer.board == hub.board
}

test "a rejection isn't reported again for a later batch" {
  var peer = End(:peer), hub = End(:hub)
  peer.board.title = "Lunch"
  hub.board.title = "Lunch"
  _ = hub.receive(peer.send())
  expect peer.receive(hub.send()) == :merged(Report { rejected_there: [:retitle("", "Lunch")] })
  peer.board.add("tea", 1)
  _ = hub.receive(peer.send())
  expect peer.receive(hub.send()) == :merged(Report {})
}

test "an end stops repeating a rejection once its own batch is acknowledged" {
  var peer = End(:peer), hub = End(:hub)
  peer.board.title = "Lunch"
  hub.board.title = "Supper"
  _ = hub.receive(peer.send())
  answer = hub.send()
  expect answer.rejected.keys() == [0]
  _ = peer.receive(answer)
  expect hub.receive(peer.send()) == :merged(Report {})
  expect hub.send().rejected.is_empty() and hub.link.receipt().rejected.is_empty()
}

test "the hub's edit may not fit changes that the peer hasn't sent yet" {
  var peer = End(:peer), hub = End(:hub)
  peer.board.title = "Lunch"
  hub.board.title = "Supper"
  expect peer.receive(hub.send()) == :merged(Report { rejected_here: [:retitle("", "Supper")] })
  expect hub.receive(peer.send()) == :merged(Report {
    applied: [:retitle("Supper", "Lunch")],
    rejected_there: [:retitle("", "Supper")],
  })

  expect hub.board.title == "Lunch"
}

test "an update that disagrees with the shadow changes nothing" {
  var peer = End(:peer), hub = End(:hub)
  idle = peer.send()
  peer.board.add("tea", 1)
  good = peer.send()
  updates = [
    Update { ..idle, checksum: idle.checksum ^ 1 },
    Update { ..good, checksum: good.checksum ^ 1 },
    Update { ..good, edits: [:add("tea", 1), :retitle("Lunch", "Supper")] },
    Update { ..good, version: 1 },
    Update { ..good, version: Int.max_value() },
  ]

  expect hub.receive(updates[each(0..5)]) == :out_of_step
  expect hub.board == Board {}
  expect hub.receive(good) is :merged(_)
}

fn ordered_checksum(board: Board) -> u32 { xxh.xxh32(json.encode(board)) }

test "shadows agree even if the working copy's Map is in another order" {
  ordered = Differ { ..differ(), checksum: ordered_checksum }
  var peer = End(:peer, ordered), hub = End(:hub, ordered)
  for name in ["tea", "jam"] { peer.board.add(name, 1) }
  _ = hub.receive(peer.send())
  _ = peer.receive(hub.send())
  peer.board.tallies = Map.of_pairs([("jam", 2), ("tea", 1)])
  expect hub.receive(peer.send()) == :merged(Report { applied: [:add("jam", 1)] })
}

fn wrong_diff(_before: Board, _after: Board) -> List<Change> { [:retitle("never", "was")] }

test "an edit that doesn't fit the sender's own shadow isn't sent" {
  var peer = End(:peer)
  expect peer.link.send(Differ { ..differ(), diff: wrong_diff }, peer.board) fails BadDiff {}
  expect peer.send().edits.is_empty()
}

test "an update can't acknowledge more than the batch in flight" {
  var peer = End(:peer)
  peer.board.add("tea", 1)
  sent = peer.send()
  expect peer.receive(Update { ..sent, version: 2, edits: [] }) == :out_of_step
}

fn End.restored(self, saved: SavedLink<Change>) -> End {
  End { ..self, link: Link.restore(@link.side, @differ, @link.agreed.value, saved) }
}

fn End.is_in_step_with(self, other: End) -> Bool {
  @link.position().is_in_step_with(other.link.position())
}

type Move = add | retitle | send | deliver

test "at any moment, the ends are in step and a link is restored as it was" (
  turns: List<(Side, Move)>,
) {
  var ends = [End(:peer), End(:hub)]
  for at, (side, move) in turns {
    own = Int(side)
    match move {
      :add => ends[own].board.add("tea", 1)
      :retitle => ends[own].board.title = "{at}"
      :send => _ = ends[own].send()
      :deliver => {
        update = ends[own].send()
        _ = ends[1 - own].receive(update)
      }
    }

    expect ends[0].is_in_step_with(ends[1])
    for end in ends {
      link = end.restored(end.link.save()).link
      expect link.position() == end.link.position() and link.receipt() == end.link.receipt()
      expect link.agreed == end.link.agreed and link.in_flight == end.link.in_flight
    }
  }
}

test "an end that has lost its record of a batch isn't in step" {
  var peer = End(:peer), hub = End(:hub)
  earlier_peer = copy peer
  peer.board.add("tea", 1)
  hub.board.add("tea", 1)
  _ = hub.send()
  earlier_hub = copy hub
  hub.board.add("tea", -1)
  _ = hub.receive(peer.send())
  expect not earlier_peer.is_in_step_with(hub) and not hub.is_in_step_with(earlier_peer)

  // The peer is one tea ahead of the earlier hub, but that isn't the tea which the hub had in
  // flight.
  _ = peer.receive(hub.send())
  expect peer.link.version == 1 and not peer.is_in_step_with(earlier_hub)
}

test "a saved link that couldn't have come about is refused" {
  var peer = End(:peer)
  peer.board.add("tea", 1)
  _ = peer.send()
  good = peer.link.save()
  batch = try good.in_flight
  for saved in [
    SavedLink { ..good, version: Int.max_value() },
    SavedLink { ..good, is_last_batch_own: true },
    SavedLink { ..good, rejected: Set.of([0]) },
    SavedLink { ..good, version: 1, is_last_batch_own: true, rejected: Set.of([0]) },
    SavedLink { ..good, in_flight: SavedBatch { edits: [], checksum: good.checksum } },
    SavedLink { ..good, in_flight: SavedBatch { ..batch, edits: [:retitle("never", "was")] } },
  ] {
    expect peer.restored(saved) fails :contradiction
  }

  for saved in [
    SavedLink { ..good, checksum: good.checksum ^ 1 },
    SavedLink { ..good, in_flight: SavedBatch { ..batch, edits: [:add("tea", 2)] } },
  ] {
    expect peer.restored(saved) fails :wrong_checksum
  }
}
