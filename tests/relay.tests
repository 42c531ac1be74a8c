// Many servers and databases sort the keys of the JSON that passes through them.

import json { Json }
import shadowsync { Differ, PeerOutcome, Report }
import ./board { Board }
import ./ends { Client, Server, new_client, new_server }
import ./transport { relayed }

fn relayed_sync<T: Owned + Copy + Json, Edit: Owned + Copy + Json>(
  edit client: Client<T, Edit>,
  edit server: Server<T, Edit>,
) -> PeerOutcome<T, Edit> {
  message = relayed(client.send())
  _ = server.receive(client.name, message)
  client.receive(relayed(server.send(client.name)))
}

fn tea_then_jam() -> Map<Text, Int> { Map.of_pairs([("tea", 2), ("jam", 1)]) }

test "a peer joins through a relay that sorts keys" {
  var server = new_server(Board { tallies: tea_then_jam() }), ann = new_client("ann")
  expect relayed_sync(edit ann, edit server) is :resynced(_)
  expect ann.value.tallies == tea_then_jam() and ann.value.tallies.keys() == ["jam", "tea"]
  ann.value.add("milk", 1)
  expect relayed_sync(edit ann, edit server) == :merged(Report {})
  expect server.value.tallies == Map.of_pairs([("tea", 2), ("jam", 1), ("milk", 1)])
  expect relayed_sync(edit ann, edit server) == :ignored
}

test "a peer joins a restarted hub through the relay" {
  var server = new_server(), ann = new_client("ann")
  expect relayed_sync(edit ann, edit server) is :resynced(_)
  for name, tally in tea_then_jam() {
    ann.value.add(name, tally)
    expect relayed_sync(edit ann, edit server) == :merged(Report {})
  }

  server.start_afresh()
  expect relayed_sync(edit ann, edit server) == :out_of_step
  expect relayed_sync(edit ann, edit server) is :resynced(resync)
    and resync.unsent.is_empty()
    and resync.unconfirmed.is_empty()
    and resync.rejected_there.is_empty()
  expect ann.value.tallies == tea_then_jam() and server.value.tallies == tea_then_jam()
}

test "a board of 100,000 tallies syncs through the relay" {
  set_time_limit(120s)
  var server = new_server(), ann = new_client("ann")
  for n in 1..=100_000 { server.value.add("tally {n}", n) }
  expect relayed_sync(edit ann, edit server) is :resynced(_)
  ann.value.add("tea", 1)
  expect relayed_sync(edit ann, edit server) == :merged(Report {})
  expect ann.value == server.value and server.value.tally("tea") == 1
}

type Tallies = Map<Text, Int>

fn whole_diff(before: Tallies, after: Tallies) -> List<Tallies> {
  if before == after { [] } else { [after] }
}

fn whole_patch(edit tallies: Tallies, whole: Tallies) -> Bool {
  tallies = whole
  true
}

test "an edit that carries a whole Map is merged through the relay" {
  differ = Differ.new(whole_diff, whole_patch)
  var server = Server(differ, Tallies()), ann = Client("ann", differ, Tallies())
  expect relayed_sync(edit ann, edit server) is :resynced(_)

  ann.value = tea_then_jam()
  expect server.receive("ann", relayed(ann.send())) == :merged(Report { applied: [tea_then_jam()] })
  expect ann.receive(relayed(server.send("ann"))) == :merged(Report {})
  expect server.value == tea_then_jam()
}

fn first_tally(tallies: Tallies) -> u32 { u32.wrap(tallies.values().first() else 0) }

test "an app's own checksum is used as it is" {
  differ = Differ { diff: whole_diff, patch: whole_patch, checksum: first_tally }
  var server = Server(differ, tea_then_jam()), ann = Client("ann", differ, Tallies())
  _ = server.receive("ann", ann.send())
  answer = server.send("ann")
  expect answer is :snapshot(snapshot) and snapshot.checksum == 2
  expect ann.receive(relayed(answer)) == :out_of_step
  expect ann.receive(answer) is :resynced(_)
}
