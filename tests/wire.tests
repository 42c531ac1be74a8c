import bytes
import json
import shadowsync { HubSave, PeerSave, ToHub, ToPeer }
import ./board { Board, Change, differ }
import ./checksum { checksum }
import ./ends { Server, new_client }
import ./trips { board_with, trips }

test "a message for the hub reads back as it was written" (message: ToHub<Change>) {
  expect json.try_decode<ToHub<Change>>(json.encode(message)) == message
  expect bytes.try_decode<ToHub<Change>>(bytes.encode(message)) == message
}

test "a message for a peer reads back as it was written" (message: ToPeer<Board, Change>) {
  expect json.try_decode<ToPeer<Board, Change>>(json.encode(message)) == message
  expect bytes.try_decode<ToPeer<Board, Change>>(bytes.encode(message)) == message
}

// Ends of different releases have to understand each other.
const sample_update = `{"update":[{"run":7,"count":0},{"version":3,"rejected":[1],"edits":[{"add":["tea",2]}],"checksum":9}]}`

test "an update's JSON stays the same" {
  expect json.encode(json.decode_strict<ToHub<Change>>(sample_update)) == sample_update
}

test "the default checksum stays the same" {
  board = Board { title: "Lunch", tallies: Map.of_pairs([("tea", 2), ("jam", 1)]) }
  expect differ().checksum(board) == 4155203665
  expect checksum(Board { title: "A \"long\" lunch" }) == 648074426
  expect checksum(Board { title: "Lunch, and then some tea" }) == 858615027
  expect checksum<List<Int>>([2, 1]) == 2241722051
  expect checksum(Map.of_pairs([(2, true), (1, false)])) == 994366102
}

test "an id survives a relay that reads numbers as floats" {
  for _ in 0..20 {
    var ann = new_client("ann")
    expect ann.send() is :join(request) and F64(request.run).to_int() == request.run
  }
}

const older_snapshot = `{"snapshot":{"request":{"run":5,"count":1},"session":{"run":7,"count":2},"value":{"title":"","tallies":{}},"checksum":9}}`

test "a snapshot from before `first_session` was added can still be read" {
  expect json.decode_strict<ToPeer<Board, Change>>(older_snapshot) is :snapshot(snapshot)
    and snapshot.first_session is none
}

test "a negative version can't be read" {
  negative = sample_update.replace(`"version":3`, `"version":-3`)
  expect json.try_decode<ToHub<Change>>(negative) is none
}

const older_ending = `{"session":{"run":7,"count":1},"receipt":{"version":2,"rejected":[]}}`

test "a snapshot from before saves were added can still be read" {
  text = older_snapshot.replace(`"checksum":9`, `"checksum":9,"previous":` + older_ending)
  expect json.decode_strict<ToPeer<Board, Change>>(text) is :snapshot(snapshot)
    and snapshot.previous is some(ending)
    and ending.run is none
}

// Later releases have to restore what this one saved.
const sample_peer_save = `{"working":{"title":"Plan","tallies":{"tea":1,"jam":1,"milk":1}},"request":{"run":5,"count":0},"run":{"first":5,"restores":1,"own":6},"is_joining":false,"joined":{"session":{"run":7,"count":0},"first_session":{"run":7,"count":0}},"shadow":{"title":"Plan","tallies":{}},"link":{"version":0,"checksum":1619567923,"is_last_batch_own":false,"rejected":[],"in_flight":{"edits":[{"add":["tea",1]}],"checksum":1530571740}},"inherited":{"changes":[{"run":{"first":5,"restores":0,"own":5},"edits":[{"add":["jam",1]}]}],"working":{"title":"Plan","tallies":{"tea":1,"jam":1}}}}`
const sample_hub_save = `{"working":{"title":"Plan","tallies":{"tea":1,"bun":1}},"next_count":1,"shadows":[{"edits":[{"add":["bun",-1]}]}],"sessions":[{"name":"ann","id":{"run":7,"count":0},"started_as":{"run":7,"count":0},"request":{"run":5,"count":0},"run":{"first":5,"restores":0,"own":5},"shadow":0,"link":{"version":1,"checksum":1530571740,"is_last_batch_own":false,"rejected":[],"in_flight":{"edits":[{"add":["bun",1]}],"checksum":471565647}},"first_session":{"run":7,"count":0},"owes_snapshot":false}],"resyncs_owed":{}}`

// The samples are from before saves had versions, and this is how they're written now.
fn with_versions(sample: Str) -> Text {
  `{"stet_version":2,` + sample[1..sample.size - 1] + `,"revision":0}`
}

test "saves' JSON stays the same, and their session can be resumed" {
  peer_json = with_versions(sample_peer_save)
  hub_json = with_versions(sample_hub_save)
    .replace(`,"first_session"`, `,"taken":{"agreed":1,"in_flight":2},"first_session"`)
  expect json.encode(json.decode_strict<PeerSave<Board, Change>>(peer_json)) == peer_json
  expect json.encode(json.decode_strict<HubSave<Text, Board, Change>>(hub_json)) == hub_json
  peer_save = json.decode_strict<PeerSave<Board, Change>>(each(sample_peer_save, peer_json))
  hub_save = json.decode_strict<HubSave<Text, Board, Change>>(each(sample_hub_save, hub_json))
  var server = Server.from_save(differ(), hub_save), ann = new_client("ann")
  ann.restore(peer_save)
  expect trips(4, edit ann, edit server).is_seamless()
  expect server.value == board_with(["tea", "jam", "milk", "bun"]) and ann.value == server.value
}
