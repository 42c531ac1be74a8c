// A hub and its peers as an app would hold them, each with its working copy.

import shadowsync { Hub, HubOutcome, HubSave, Peer, PeerOutcome, PeerSave, ToHub, ToPeer }
import ./board { Board, Change, differ }
import ./transport { damaged_answer }

pub data Server { hub: Hub<Text, Board, Change>, board: Board }
pub data Client { name: Text, peer: Peer<Board, Change>, board: Board = Board {} }

pub fn Server.new(take board: Board = Board {}) -> Server {
  Server { hub: Hub.new(differ()), board }
}

pub fn Server.save(self) -> HubSave<Text, Board, Change> { @hub.save(@board) }

pub fn Server.restore(save: HubSave<Text, Board, Change>) -> Server {
  (hub, board) = Hub.restore(differ(), save)
  Server { hub, board }
}

pub fn Server.needs_to_send(self, name: Str) -> Bool { @hub.needs_to_send(name, @board) }

pub fn Server.send(edit self, name: Str) -> ToPeer<Board, Change> {
  @hub.send(name, @board) else panic("the hub has nothing for {name}")
}

pub fn Server.receive(edit self, name: Str, message: ToHub<Change>) -> HubOutcome<Change> {
  @hub.receive(name, edit @board, message)
}

pub fn Client.new(name: Str) -> Client { Client { name, peer: Peer.new(differ(), Board {}) } }

// Returns a client that has the server's board.
pub fn Client.joined(name: Str, edit server: Server) -> Client {
  var client = Client(name)
  _ = client.sync(edit server)
  client
}

pub fn Client.save(self) -> PeerSave<Board, Change> { @peer.save(@board) }

pub fn Client.restore(edit self, save: PeerSave<Board, Change>) {
  (peer, board) = Peer.restore(differ(), save)
  @peer = peer
  @board = board
}

// Saves and restores, with nothing in between.
pub fn Client.restart(edit self) { @restore(@save()) }

pub fn Client.needs_to_send(self) -> Bool { @peer.needs_to_send(@board) }

pub fn Client.send(edit self) -> ToHub<Change> { @peer.send(@board) }

pub fn Client.receive(edit self, message: ToPeer<Board, Change>) -> PeerOutcome<Board, Change> {
  @peer.receive(edit @board, message)
}

// Makes one round trip in which nothing is lost.
pub fn Client.sync(edit self, edit server: Server) -> PeerOutcome<Board, Change> {
  message = @send()
  _ = server.receive(@name, message)
  @receive(server.send(@name))
}

// Has the client find that the hub's shadow disagrees with its own.
pub fn Client.disagree_with(edit self, edit server: Server) {
  expect @receive(damaged_answer(server.send(@name))) == :out_of_step
}
