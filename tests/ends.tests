// A hub and its peers as an app would hold them, each with its working copy. They share a Board
// unless a test gives them another Differ.

import shadowsync { Differ, Hub, HubOutcome, HubSave, Peer, PeerOutcome, PeerSave, ToHub, ToPeer }
import ./board { Board, Change }
import ./transport { damaged_answer }

pub data Server<T: Owned + Copy = Board, Edit: Owned + Copy = Change> {
  differ: Differ<T, Edit>,
  hub: Hub<Text, T, Edit>,
  value: T,
}

pub fn Server.new(differ: Differ<T, Edit>, take value: T) -> Server<T, Edit> {
  Server { differ, hub: Hub.new(differ), value }
}

pub fn Server.from_save(differ: Differ<T, Edit>, save: HubSave<Text, T, Edit>) -> Server<T, Edit> {
  (hub, value) = Hub.restore(differ, save)
  Server { differ, hub, value }
}

pub fn Server.save(self) -> HubSave<Text, T, Edit> { @hub.save(@value) }

pub fn Server.restore(edit self, save: HubSave<Text, T, Edit>) {
  self = Server.from_save(@differ, save)
}

// Saves and restores, with nothing in between.
pub fn Server.restart(edit self) { @restore(@save()) }

// Restarts with the next revision.
pub fn Server.upgrade(edit self) {
  @differ.revision += 1
  @restart()
}

// Keeps the working copy, and forgets every peer.
pub fn Server.start_afresh(edit self) { @hub = Hub.new(@differ) }

pub fn Server.needs_to_send(self, name: Str) -> Bool { @hub.needs_to_send(name, @value) }

pub fn Server.send(edit self, name: Str) -> ToPeer<T, Edit> {
  @hub.send(name, @value) else panic("the hub has nothing for {name}")
}

pub fn Server.receive(edit self, name: Str, message: ToHub<Edit>) -> HubOutcome<Edit> {
  @hub.receive(name, edit @value, message)
}

pub data Client<T: Owned + Copy = Board, Edit: Owned + Copy = Change> {
  name: Text,
  differ: Differ<T, Edit>,
  peer: Peer<T, Edit>,
  value: T,
}

pub fn Client.new(name: Str, differ: Differ<T, Edit>, take value: T) -> Client<T, Edit> {
  peer = Peer.new(differ, value)
  Client { name, differ, peer, value }
}

pub fn Client.from_save(
  name: Str,
  differ: Differ<T, Edit>,
  save: PeerSave<T, Edit>,
) -> Client<T, Edit> {
  (peer, value) = Peer.restore(differ, save)
  Client { name, differ, peer, value }
}

pub fn Client.save(self) -> PeerSave<T, Edit> { @peer.save(@value) }

pub fn Client.restore(edit self, save: PeerSave<T, Edit>) {
  self = Client.from_save(@name, @differ, save)
}

// Saves and restores, with nothing in between.
pub fn Client.restart(edit self) { @restore(@save()) }

// Restarts with the next revision.
pub fn Client.upgrade(edit self) {
  @differ.revision += 1
  @restart()
}

pub fn Client.needs_to_send(self) -> Bool { @peer.needs_to_send(@value) }

pub fn Client.send(edit self) -> ToHub<Edit> { @peer.send(@value) }

pub fn Client.receive(edit self, message: ToPeer<T, Edit>) -> PeerOutcome<T, Edit> {
  @peer.receive(edit @value, message)
}

// Applies the edits that fit, and returns the rest.
pub fn Client.apply(edit self, edits: [Edit]) -> List<Edit> { @differ.apply(edit @value, edits) }

// Makes one round trip in which nothing is lost.
pub fn Client.sync(edit self, edit server: Server<T, Edit>) -> PeerOutcome<T, Edit> {
  message = @send()
  _ = server.receive(@name, message)
  @receive(server.send(@name))
}

// Has the client find that the hub's shadow disagrees with its own.
pub fn Client.disagree_with(edit self, edit server: Server<T, Edit>) {
  expect @receive(damaged_answer(server.send(@name))) is :out_of_step
}

pub fn new_server(take value: Board = Board {}) -> Server { Server(board.differ(), value) }

pub fn new_client(name: Str) -> Client { Client(name, board.differ(), Board {}) }

// Returns a client that has the server's board.
pub fn joined_client(name: Str, edit server: Server) -> Client {
  var client = new_client(name)
  _ = client.sync(edit server)
  client
}
