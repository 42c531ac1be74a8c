// A save mustn't grow with the number of peers that lack a change.

import json
import ./board { Board }
import ./ends { Client, Server }
import ./trips { trips }

// Returns a peer that has joined, and gone offline once both ends said no.
fn visitor(n: Int, edit server: Server) -> Client {
  var client = Client("peer {n}")
  while client.needs_to_send() or server.needs_to_send(client.name) {
    _ = trips(1, edit client, edit server, pace: :on_a_yes)
  }

  client
}

fn expect_small_save(take server: Server, take clients: List<Client>, limit: Size) {
  expect json.encode(server.save()).size < limit
  server = Server.restore(server.save())
  expect json.encode(server.save()).size < limit
  for edit client in clients {
    expect trips(3, edit client, edit server).is_seamless() and client.board == server.board
  }
}

test "two changes to 10,000 tallies aren't saved for each of 200 peers" {
  set_time_limit(240s)
  var server = Server(), clients = List<Client>()
  for n in 0..10_000 { server.board.add("tally {n}", 1) }
  for n in 1..=200 {
    clients.push(visitor(n, edit server))
    server.board.add("tally {n}", 1)
    if n % 100 == 0 {
      for at in 0..10_000 { server.board.add("tally {at}", 5) }
    }
  }

  expect_small_save(server, clients, 2_000_000)
}

test "nor is one edit to a long title" {
  set_time_limit(120s)
  var server = Server(Board { title: "a".repeat(100_000) }), clients = List<Client>()
  for n in 1..=200 {
    server.board.tallies.clear()
    for at in 0..n % 5 { server.board.add("tally {at} of {n}", 1) }
    clients.push(visitor(n, edit server))
    if n == 100 { server.board.title = "b".repeat(100_000) }
  }

  expect_small_save(server, clients, 1_000_000)
}
