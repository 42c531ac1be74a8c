import bytes
import json
import shadowsync { ToHub, ToPeer }
import ./board { Board, Change, differ }
import ./checksum { checksum }
import ./ends { Client }

test "a message for the hub reads back as it was written" (message: ToHub<Change>) {
  expect json.try_decode<ToHub<Change>>(json.encode(message)) == message
  expect bytes.try_decode<ToHub<Change>>(bytes.encode(message)) == message
}

test "a message for a peer reads back as it was written" (message: ToPeer<Board, Change>) {
  expect json.try_decode<ToPeer<Board, Change>>(json.encode(message)) == message
  expect bytes.try_decode<ToPeer<Board, Change>>(bytes.encode(message)) == message
}

// Ends of different releases have to understand each other.
const sample_update = `{"update":[{"run":7,"count":0},{"version":3,"rejected":[1],"edits":[{"add":["tea",2]}],"checksum":9}]}`

test "an update's JSON stays the same" {
  expect json.encode(json.decode_strict<ToHub<Change>>(sample_update)) == sample_update
}

test "the default checksum stays the same" {
  board = Board { title: "Lunch", tallies: Map.of_pairs([("tea", 2), ("jam", 1)]) }
  expect differ().checksum(board) == 4155203665
  expect checksum(Board { title: "A \"long\" lunch" }) == 648074426
  expect checksum(Board { title: "Lunch, and then some tea" }) == 858615027
  expect checksum<List<Int>>([2, 1]) == 2241722051
  expect checksum(Map.of_pairs([(2, true), (1, false)])) == 994366102
}

test "an id survives a relay that reads numbers as floats" {
  for _ in 0..20 {
    var ann = Client("ann")
    expect ann.send() is :join(request) and F64(request.run).to_int() == request.run
  }
}

const older_snapshot = `{"snapshot":{"request":{"run":5,"count":1},"session":{"run":7,"count":2},"value":{"title":"","tallies":{}},"checksum":9}}`

test "a snapshot from before `first_session` was added can still be read" {
  expect json.decode_strict<ToPeer<Board, Change>>(older_snapshot) is :snapshot(snapshot)
    and snapshot.first_session is none
}

test "a negative version can't be read" {
  negative = sample_update.replace(`"version":3`, `"version":-3`)
  expect json.try_decode<ToHub<Change>>(negative) is none
}
