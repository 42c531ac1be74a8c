import json
import xxh
import /tests/board { Board, Change, diff, differ, no_checksum }

// Packs the boards, and expects to get them back. By default, they were taken in order.
fn packed(
  own: Differ<Board, Change>,
  working: Board,
  boards: [Board],
  times: List<Int>? = none,
) -> Packing<Board, Change> {
  shadows = boards.map(board => Shadow { value: board, checksum: own.checksum(board) })
  var borrowed = List<read Shadow<Board>>()
  for shadow in shadows { borrowed.push(shadow) }
  packing = pack(own, working, borrowed, times else List.filled_by(boards.size, at => at))
  values = unpack(own, working, packing.chain)
  for at, shadow in shadows {
    value = values[packing.places[at]]
    expect value == shadow.value and own.checksum(value) == shadow.checksum
  }

  packing
}

type Item = tea | jam | milk | bun

fn board_of(items: [Item]) -> Board {
  var board = Board {}
  for item in items { board.add(item.name, 1) }
  board
}

fn ordered_checksum(board: Board) -> u32 { xxh.xxh32(json.encode(board)) }

fn growing_diff(before: Board, after: Board) -> List<Change> {
  diff(before, after).filter(change => change is :add(_, amount) and amount > 0)
}

test "shadows come back, whatever diff or the checksum overlooks" (
  working: List<Item>,
  shadows: List<List<Item>>,
) {
  for own in [
    differ(),
    Differ { ..differ(), checksum: ordered_checksum },
    Differ { ..differ(), checksum: no_checksum },
    Differ { ..differ(), diff: growing_diff, checksum: no_checksum },
  ] {
    packing = packed(own, board_of(working), shadows.map(items => board_of(items)))
    expect packing.chain.size <= shadows.size
  }
}

test "shadows that are the same share a place" {
  boards = List.filled_by(9, n => board_of([Item.all[n % 3]]))
  expect packed(differ(), board_of([:bun]), boards).chain.size == 3
}

test "a large change that many peers lack isn't kept for each" {
  var working = Board {}
  for n in 0..1000 { working.add("tally {n}", 1) }
  var boards = List<Board>()
  for n in 1..=40 {
    var board = if n % 2 == 0 { Board {} } else { working }
    board.add("tea", n)
    boards.push(board)
  }

  times = List.filled_by(40, at => if at % 2 == 0 { 100 + at } else { at })
  chain = packed(differ(), working, boards, times).chain
  expect chain.count(link => not (link is :edits(edits) and edits.size == 1)) == 2
}

test "a value that only gains entries is kept whole just once" {
  counts: List<Int> = [2, 0, 3, 1]
  boards = counts.map(count => board_of(Item.all[..count]))
  growing = Differ { ..differ(), diff: growing_diff }
  chain = packed(growing, board_of(Item.all), boards, counts).chain
  expect chain.count(link => link is :whole(_)) == 1
}

test "a chain whose edits don't fit is refused" {
  expect unpack(differ(), Board {}, [:edits([:retitle("never", "was")])]) fails :contradiction
}
