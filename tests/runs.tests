// A restarted end is told from its earlier run only by a random number, which needs all 53 bits.

import ./ends { new_client, new_server }

fn expect_spread_out(runs: [Int]) {
  expect Set.of(runs).size == runs.size
  expect runs.all(run => 0 <= run < 1 << 53)
  expect runs.any(run => run > 1 << 52)
}

fn new_peers_run() -> Int {
  var ann = new_client("ann")
  :join(request) = ann.send() else panic("a new peer asks to join")
  request.run
}

fn new_hubs_run() -> Int {
  var server = new_server(), ann = new_client("ann")
  _ = server.receive("ann", ann.send())
  :snapshot(snapshot) = server.send("ann") else panic("a peer that has joined is sent a snapshot")
  snapshot.session.run
}

test "new peers have different runs" {
  expect_spread_out(List.filled_by(10_000, _ => new_peers_run()))
}

test "new hubs have different runs" {
  expect_spread_out(List.filled_by(10_000, _ => new_hubs_run()))
}
