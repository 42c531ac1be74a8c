// A save mustn't grow with the number of peers that lack a change, or with the number of runs.

import json
import random
import ./board { Board }
import ./ends { Client, Server, new_client, new_server }
import ./trips { plan, trips }

// Returns a peer that has joined, and gone offline once both ends said no.
fn visitor(n: Int, edit server: Server) -> Client {
  var client = new_client("peer {n}")
  while client.needs_to_send() or server.needs_to_send(client.name) {
    _ = trips(1, edit client, edit server, pace: :on_a_yes)
  }

  client
}

fn expect_small_save(take server: Server, take clients: List<Client>, limit: Size) {
  expect json.encode(server.save()).size < limit
  server.restart()
  expect json.encode(server.save()).size < limit
  for edit client in clients {
    expect trips(3, edit client, edit server).is_seamless() and client.value == server.value
  }
}

test "two changes to 10,000 tallies aren't saved for each of 200 peers" {
  set_time_limit(240s)
  var server = new_server(), clients = List<Client>()
  for n in 0..10_000 { server.value.add("tally {n}", 1) }
  for n in 1..=200 {
    clients.push(visitor(n, edit server))
    server.value.add("tally {n}", 1)
    if n % 100 == 0 {
      for at in 0..10_000 { server.value.add("tally {at}", 5) }
    }
  }

  expect_small_save(server, clients, 2_000_000)
}

test "nor is one edit to a long title" {
  set_time_limit(120s)
  var server = new_server(Board { title: "a".repeat(100_000) }), clients = List<Client>()
  for n in 1..=200 {
    server.value.tallies.clear()
    for at in 0..n % 5 { server.value.add("tally {at} of {n}", 1) }
    clients.push(visitor(n, edit server))
    if n == 100 { server.value.title = "b".repeat(100_000) }
  }

  expect_small_save(server, clients, 1_000_000)
}

// Each of these words is in just one change, so it shows how often that change is saved.
fn word(step: Int) -> Text { "<{step}>" }

test "no change is saved more than a few times, whoever comes and goes" (seed: u32) {
  var rng = random.new(seed), server = new_server()
  var clients = List.filled_by(24, n => visitor(n, edit server))

  // The hub's last message to each peer, until its batch is no longer in flight.
  var in_flight = List<Text>.filled(clients.size, "")
  for step in 0..300 {
    who = rng.below(clients.size)
    edit client = clients[who]
    if rng.chance(0.03) { server.value.title = word(step) }
    if rng.chance(0.02) { server.restart() }
    if rng.chance(0.1) { client.value.add(word(step + 1000), 1) }

    // Changes that come and go, so that the number of edits says nothing of a shadow's age.
    name = "tally {rng.below(6)}"
    server.value.add(name, 1 - 2 * server.value.tally(name))

    for _ in 0..rng.below(6) {
      if rng.chance(0.5) {
        message = server.send(client.name)
        if message is :update(_, _) { in_flight[who] = json.encode(message) }
        if rng.chance(0.8) { _ = client.receive(message) }
      } else if server.receive("peer {who}", client.send()) is :merged(_) {
        in_flight[who] = ""
      }
    }

    if step % 30 != 29 { continue }
    save = json.encode(server.save())
    batches = in_flight.join("")
    for earlier in 0..=step {
      expect save.count(word(earlier)) <= 3 + batches.count(word(earlier))

      // A peer's own edit can also be in its shadow before it's in any later one.
      expect save.count(word(earlier + 1000)) <= 5 + batches.count(word(earlier + 1000))
    }
  }
}

test "a peer's own change isn't saved more often than the hub's, once that peer is level" {
  var server = new_server()
  _ = visitor(0, edit server)
  server.value.add("tea", 1)
  var ann = visitor(1, edit server)
  server.value.add("jam", 1)
  _ = visitor(2, edit server)
  server.value.add("jam", -1)
  ann.value.title = word(0)
  _ = trips(2, edit ann, edit server)
  server.value.add("bun", 1)
  _ = visitor(3, edit server)
  expect json.encode(server.save()).count(word(0)) <= 3
}

test "a peer's save doesn't grow as she adds a letter in each of 200 runs" {
  set_time_limit(120s)
  var server = new_server(Board { title: "a".repeat(100_000) }), ann = visitor(0, edit server)
  for _ in 0..200 {
    ann.restart()
    ann.value.title.add("b")
    expect json.encode(ann.save()).size < 1_000_000
  }

  expect trips(4, edit ann, edit server).is_seamless()
  expect server.value.title == "a".repeat(100_000) + "b".repeat(200) and ann.value == server.value
}

type Deed = retitle | add | take_away | send

test "whatever a peer does offline, its save is no larger for being restored more often" (
  runs: List<List<Deed>>,
) {
  var (_, ann) = plan()
  for n in 0..20 * runs.size {
    for deed in runs[n % runs.size] {
      match deed {
        :retitle => ann.value.title = word(n)
        :add => ann.value.add("tea", 1)
        :take_away => ann.value.add("tea", -1)
        :send => _ = ann.send()
      }
    }

    ann.restart()
    expect json.encode(ann.save()).size < 1500
  }
}
