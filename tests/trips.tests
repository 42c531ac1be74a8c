// Round trips in which nothing is lost, and the app applies `unsent` again.

import shadowsync { Report, Resync }
import ./board { Board, Change }
import ./ends { Client, Server, joined_client, new_client, new_server }

// Which end speaks first in each round trip.
pub type Order = peer_first | hub_first

// When an end sends.
pub type Pace = always | on_a_yes

// What the two apps were told, and how many messages held the whole value.
pub data Story<T: Owned + Copy = Board, Edit: Owned + Copy = Change> {
  at_peer: List<Report<Edit>> = [],
  at_hub: List<Report<Edit>> = [],
  resyncs: List<Resync<T, Edit>> = [],
  snapshots: Int = 0,
}

pub fn trips<T: Owned + Copy, Edit: Owned + Copy>(
  count: Int,
  edit client: Client<T, Edit>,
  edit server: Server<T, Edit>,
  order: Order = :peer_first,
  pace: Pace = :always,
) -> Story<T, Edit> {
  var story = Story<T, Edit> {}
  for _ in 0..count {
    for is_peers_turn in [order == :peer_first, order == :hub_first] {
      if is_peers_turn {
        if pace == :always or client.needs_to_send() { story.peer_speaks(edit client, edit server) }
      } else if pace == :always or server.needs_to_send(client.name) {
        story.hub_speaks(edit client, edit server)
      }
    }
  }

  story
}

// Round trips in which each end only sends on a yes.
pub fn quiet_trips(count: Int, edit client: Client, edit server: Server) -> Story {
  trips(count, edit client, edit server, pace: :on_a_yes)
}

pub fn Story.peer_speaks(edit self, edit client: Client<T, Edit>, edit server: Server<T, Edit>) {
  message = client.send()
  if server.receive(client.name, message) is :merged(report) { @at_hub.push(report) }
}

pub fn Story.hub_speaks(edit self, edit client: Client<T, Edit>, edit server: Server<T, Edit>) {
  message = server.hub.send(client.name, server.value) else return
  if message is :snapshot(_) { @snapshots += 1 }
  match client.receive(message) {
    :ignored | :out_of_step => {}
    :merged(report) => @at_peer.push(report)
    :resynced(resync) => {
      _ = client.apply(resync.unsent)
      @resyncs.push(resync)
    }
  }
}

pub fn Story.is_seamless(self) -> Bool { @resyncs.is_empty() and @snapshots == 0 }

// Whether there was just one resync, and it handed back one more of each of these tallies.
pub fn hands_back(story: Story, unconfirmed: [Str], unsent: [Str]) -> Bool {
  story.resyncs is [resync]
    and resync.rejected_there.is_empty()
    and resync.unconfirmed == unconfirmed.map(name => Change.add(name, 1))
    and resync.unsent == unsent.map(name => Change.add(name, 1))
}

// Returns a hub titled "Plan", and Ann, who has joined it.
pub fn plan() -> (Server, Client) {
  var server = new_server(Board { title: "Plan" })
  ann = joined_client("ann", edit server)
  (server, ann)
}

// The same, with these tallies, once both ends have said no.
pub fn quiet_plan(names: [Str] = []) -> (Server, Client) {
  var server = new_server(board_with(names)), ann = new_client("ann")
  _ = quiet_trips(2, edit ann, edit server)
  expect rests_at(board_with(names), ann, server)
  (server, ann)
}

// Whether both ends have this board, and say no.
pub fn rests_at(board: Board, client: Client, server: Server) -> Bool {
  client.value == board
    and server.value == board
    and not client.needs_to_send()
    and not server.needs_to_send(client.name)
}

// Returns a board with one more of a tally for each time that it's named.
pub fn board_with(names: [Str], title: Str = "Plan") -> Board {
  var board = Board { title }
  for name in names { board.add(name, 1) }
  board
}
