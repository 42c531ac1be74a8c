// Round trips in which nothing is lost, and the app applies `unsent` again.

import shadowsync { Report, Resync }
import ./board { Board, Change, differ }
import ./ends { Client, Server }

// Which end speaks first in each round trip.
pub type Order = peer_first | hub_first

// When an end sends.
pub type Pace = always | on_a_yes

// What the two apps were told, and how many messages held the whole value.
pub data Story {
  at_peer: List<Report<Change>> = [],
  at_hub: List<Report<Change>> = [],
  resyncs: List<Resync<Board, Change>> = [],
  snapshots: Int = 0,
}

pub fn trips(
  count: Int,
  edit client: Client,
  edit server: Server,
  order: Order = :peer_first,
  pace: Pace = :always,
) -> Story {
  var story = Story {}
  for _ in 0..count {
    for is_peers_turn in [order == :peer_first, order == :hub_first] {
      if is_peers_turn {
        if pace == :always or client.needs_to_send() { story.peer_speaks(edit client, edit server) }
      } else if pace == :always or server.needs_to_send(client.name) {
        story.hub_speaks(edit client, edit server)
      }
    }
  }

  story
}

pub fn Story.peer_speaks(edit self, edit client: Client, edit server: Server) {
  message = client.send()
  if server.receive(client.name, message) is :merged(report) { @at_hub.push(report) }
}

pub fn Story.hub_speaks(edit self, edit client: Client, edit server: Server) {
  message = server.hub.send(client.name, server.board) else return
  if message is :snapshot(_) { @snapshots += 1 }
  match client.receive(message) {
    :ignored | :out_of_step => {}
    :merged(report) => @at_peer.push(report)
    :resynced(resync) => {
      _ = differ().apply(edit client.board, resync.unsent)
      @resyncs.push(resync)
    }
  }
}

pub fn Story.is_seamless(self) -> Bool { @resyncs.is_empty() and @snapshots == 0 }

// Returns a hub titled "Plan", and Ann, who has joined it.
pub fn plan() -> (Server, Client) {
  var server = Server(Board { title: "Plan" })
  ann = Client.joined("ann", edit server)
  (server, ann)
}

// Returns a board with one more of a tally for each time that it's named.
pub fn board_with(names: [Str], title: Str = "Plan") -> Board {
  var board = Board { title }
  for name in names { board.add(name, 1) }
  board
}
