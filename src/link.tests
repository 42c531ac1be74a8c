import json
import xxh
import /tests/board { Board, Change, differ }

type End { differ: Differ<Board, Change>, link: Link<Board, Change>, board: Board = Board {} }

fn End.new(side: Side, take own: Differ<Board, Change> = differ()) -> End {
  link = Link.new(side, own, Board {})
  End { differ: own, link }
}

fn End.send(edit self) -> Update<Change> { @link.send(@differ, @board) }

fn End.receive(edit self, update: Update<Change>) -> Outcome<Change> {
  @link.receive(@differ, edit @board, update)
}

test "an edit is applied once, and isn't echoed" {
  var peer = End(:peer), hub = End(:hub)
  peer.board.add("tea", 2)
  update = peer.send()
  expect hub.receive(update) == :merged(Report { applied: [:add("tea", 2)] })
  expect hub.receive(update) == :ignored
  expect hub.board.tally("tea") == 2
  expect hub.send().edits.is_empty()
}

test "a batch is repeated until it's acknowledged, and later changes wait for that" {
  var peer = End(:peer), hub = End(:hub)
  peer.board.add("tea", 2)
  first = peer.send()
  _ = hub.receive(first)
  peer.board.add("tea", 5)
  expect peer.send() == first
  expect peer.receive(hub.send()) == :merged(Report {})
  expect peer.send().edits == [:add("tea", 5)]
}

test "when batches cross, the hub goes back to its backup and sends its change again" {
  var peer = End(:peer), hub = End(:hub)
  peer.board.add("tea", 1)
  hub.board.add("jam", 1)
  from_peer = peer.send()
  from_hub = hub.send()
  expect peer.receive(from_hub) == :ignored
  expect hub.receive(from_peer) == :merged(Report { applied: [:add("tea", 1)] })
  expect peer.receive(hub.send()) == :merged(Report { applied: [:add("jam", 1)] })
  expect peer.receive(from_hub) == :ignored
  expect peer.board == hub.board
}

test "an edit that no longer fits is reported at both ends, and then undone for its author" {
  var peer = End(:peer), hub = End(:hub)
  peer.board.title = "Lunch"
  peer.board.add("tea", 1)
  hub.board.title = "Supper"
  expect hub.receive(peer.send())
    == :merged(Report { applied: [:add("tea", 1)], rejected_here: [:retitle("", "Lunch")] })
  _ = hub.send()  // This is lost.
  answer = hub.send()
  expect peer.receive(answer) == :merged(Report {
    applied: [:retitle("Lunch", "Supper")],
    rejected_there: [:retitle("", "Lunch")],
  })

  expect peer.receive(answer) == :ignored
  expect peer.board.title == "Supper" and peer.board == hub.board
}

test "a rejection isn't reported again for a later batch" {
  var peer = End(:peer), hub = End(:hub)
  peer.board.title = "Lunch"
  hub.board.title = "Lunch"
  _ = hub.receive(peer.send())
  expect peer.receive(hub.send()) == :merged(Report { rejected_there: [:retitle("", "Lunch")] })
  peer.board.add("tea", 1)
  _ = hub.receive(peer.send())
  expect peer.receive(hub.send()) == :merged(Report {})
}

test "an end stops repeating a rejection once its own batch is acknowledged" {
  var peer = End(:peer), hub = End(:hub)
  peer.board.title = "Lunch"
  hub.board.title = "Supper"
  _ = hub.receive(peer.send())
  answer = hub.send()
  expect answer.rejected.keys() == [0]
  _ = peer.receive(answer)
  expect hub.receive(peer.send()) == :merged(Report {})
  expect hub.send().rejected.is_empty() and hub.link.receipt().rejected.is_empty()
}

test "the hub's edit may not fit changes that the peer hasn't sent yet" {
  var peer = End(:peer), hub = End(:hub)
  peer.board.title = "Lunch"
  hub.board.title = "Supper"
  expect peer.receive(hub.send()) == :merged(Report { rejected_here: [:retitle("", "Supper")] })
  expect hub.receive(peer.send()) == :merged(Report {
    applied: [:retitle("Supper", "Lunch")],
    rejected_there: [:retitle("", "Supper")],
  })

  expect hub.board.title == "Lunch"
}

test "an update that disagrees with the shadow changes nothing" {
  var peer = End(:peer), hub = End(:hub)
  idle = peer.send()
  peer.board.add("tea", 1)
  good = peer.send()
  updates = [
    Update { ..idle, checksum: idle.checksum ^ 1 },
    Update { ..good, checksum: good.checksum ^ 1 },
    Update { ..good, edits: [:add("tea", 1), :retitle("Lunch", "Supper")] },
    Update { ..good, version: 1 },
    Update { ..good, version: Int.max_value() },
  ]

  expect hub.receive(updates[each(0..5)]) == :out_of_step
  expect hub.board == Board {}
  expect hub.receive(good) is :merged(_)
}

fn ordered_checksum(board: Board) -> u32 { xxh.xxh32(json.encode(board)) }

test "shadows agree even if the working copy's Map is in another order" {
  ordered = Differ { ..differ(), checksum: ordered_checksum }
  var peer = End(:peer, ordered), hub = End(:hub, ordered)
  for name in ["tea", "jam"] { peer.board.add(name, 1) }
  _ = hub.receive(peer.send())
  _ = peer.receive(hub.send())
  peer.board.tallies = Map.of_pairs([("jam", 2), ("tea", 1)])
  expect hub.receive(peer.send()) == :merged(Report { applied: [:add("jam", 1)] })
}

fn wrong_diff(_before: Board, _after: Board) -> List<Change> { [:retitle("never", "was")] }

test "an edit that doesn't fit the sender's own shadow isn't sent" {
  var peer = End(:peer)
  expect peer.link.send(Differ { ..differ(), diff: wrong_diff }, peer.board) fails BadDiff {}
  expect peer.send().edits.is_empty()
}

test "an update can't acknowledge more than the batch in flight" {
  var peer = End(:peer)
  peer.board.add("tea", 1)
  sent = peer.send()
  expect peer.receive(Update { ..sent, version: 2, edits: [] }) == :out_of_step
}
