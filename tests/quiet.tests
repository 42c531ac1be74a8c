// Apps that ask before they send, and only send on a yes.

import shadowsync { Differ, ToHub, ToPeer }
import ./board { Board, Change, diff, patch }
import ./ends { Client, Server, joined_client, new_client, new_server }
import ./trips { Story, board_with }

const ann = 0
const bo = 1
const cy = 2

type Room { server: Server, clients: List<Client>, story: Story = Story {} }

// Returns a hub titled "Plan", which Ann and Bo have joined. Every end says no.
fn Room.new() -> Room {
  var room = Room {
    server: new_server(Board { title: "Plan" }),
    clients: [new_client("ann"), new_client("bo")],
  }

  _ = room.rounds(3)
  expect room.is_silent()
  room.story = Story {}
  room
}

// Asks each peer, and then the hub about that peer. Returns how many messages were sent.
fn Room.rounds(edit self, count: Int) -> Int {
  var messages = 0
  for _ in 0..count {
    for edit client in @clients {
      if client.needs_to_send() {
        @story.peer_speaks(edit client, edit @server)
        messages += 1
      }

      if @server.needs_to_send(client.name) {
        @story.hub_speaks(edit client, edit @server)
        messages += 1
      }
    }
  }

  messages
}

fn Room.peer_speaks(edit self, who: Size) { @story.peer_speaks(edit @clients[who], edit @server) }
fn Room.hub_speaks(edit self, who: Size) { @story.hub_speaks(edit @clients[who], edit @server) }

fn Room.is_silent(self) -> Bool {
  not @clients.any(client => client.needs_to_send() or @server.needs_to_send(client.name))
}

// Whether every end has this board, and says no.
fn Room.rests_at(self, board: Board) -> Bool {
  @is_silent() and @server.value == board and @clients.all(client => client.value == board)
}

test "a hundred rounds pass with no message" {
  var room = Room()
  expect room.rounds(100) == 0
}

test "a new peer speaks first, and has joined within three rounds" {
  var room = Room()
  room.clients.push(new_client("cy"))
  expect room.clients[cy].needs_to_send() and not room.server.needs_to_send("cy")
  _ = room.rounds(3)
  expect room.rests_at(Board { title: "Plan" })
}

test "an edit reaches everyone in five messages" {
  var room = Room()
  room.clients[ann].value.add("tea", 1)
  expect room.clients[ann].needs_to_send() and not room.clients[bo].needs_to_send()
  expect not room.server.needs_to_send("ann") and not room.server.needs_to_send("bo")
  room.peer_speaks(ann)
  expect room.server.needs_to_send("ann") and room.server.needs_to_send("bo")

  // Ann's answer is still to come, so she repeats her edit once.
  expect room.rounds(3) == 4
  expect room.rests_at(board_with(["tea"]))
}

test "a change that's undone before it's sent doesn't count" {
  var room = Room()
  for title in ["Plan B", "Plan"] {
    room.clients[ann].value.title = title
    room.server.value.title = title
    expect room.clients[ann].needs_to_send() == (title != "Plan")
    expect room.server.needs_to_send("bo") == (title != "Plan")
  }
}

test "a change that's undone after it's sent still counts" {
  var room = Room()
  room.clients[ann].value.title = "Plan B"
  room.server.value.title = "Plan B"
  _ = (room.clients[ann].send(), room.server.send("bo"))  // These are lost.
  room.clients[ann].value.title = "Plan"
  room.server.value.title = "Plan"
  expect room.clients[ann].needs_to_send() and room.server.needs_to_send("bo")
}

test "a conflict is reported once, and then everyone falls silent" {
  var room = Room()
  room.server.value.title = "Theirs"
  room.clients[ann].value.title = "Mine"
  _ = room.rounds(4)
  expect room.story.at_peer.flat_map(report => report.rejected_there) == [:retitle("Plan", "Mine")]
  expect room.story.at_peer[0].rejected_there.size == 1
  expect room.rests_at(Board { title: "Theirs" }) and room.story.is_seamless()
}

test "asking changes nothing" {
  var room = Room()
  room.clients[ann].value.add("tea", 1)
  room.server.value.add("jam", 1)
  saves = (room.clients[ann].save(), room.server.save())
  for _ in 0..10 {
    expect room.clients[ann].needs_to_send() and room.server.needs_to_send("ann")
  }

  expect (room.clients[ann].save(), room.server.save()) == saves
}

test "a message that's sent after a no is ignored, and needs no answer" {
  var room = Room()
  expect room.server.receive("ann", room.clients[ann].send()) == :ignored
  expect room.clients[bo].receive(room.server.send("bo")) == :ignored
  expect room.rounds(2) == 0
}

test "the hub's acknowledgment is sent again if it's lost" {
  var room = Room()
  room.clients[ann].value.add("tea", 1)
  room.peer_speaks(ann)
  _ = room.server.send("ann")  // This is lost.
  expect not room.server.needs_to_send("ann")
  _ = room.rounds(2)
  expect room.rests_at(board_with(["tea"]))
}

test "a peer's acknowledgment is sent again if it's lost" {
  var room = Room()
  room.server.value.add("tea", 1)
  room.hub_speaks(ann)
  expect room.clients[ann].needs_to_send()
  _ = room.clients[ann].send()  // This is lost.
  expect not room.clients[ann].needs_to_send()
  _ = room.rounds(2)
  expect room.rests_at(board_with(["tea"]))
}

test "the hub says no for a peer that it has removed, until one round trip gets through" {
  var room = Room()
  room.server.hub.remove("ann")
  room.server.value.add("tea", 1)
  expect not room.server.needs_to_send("ann")
  room.peer_speaks(ann)
  _ = room.rounds(3)
  expect room.rests_at(board_with(["tea"]))
}

test "a late update doesn't spoil that round trip" {
  var room = Room()
  late = room.clients[ann].send()
  room.clients[ann] = new_client("ann")
  _ = room.rounds(3)
  room.server = new_server(board_with(["tea"]))
  _ = room.clients.pop()
  room.peer_speaks(ann)
  expect room.server.receive("ann", late) == :unknown_session
  _ = room.rounds(4)
  expect room.rests_at(board_with(["tea"]))
}

test "a restored end speaks until its session is resumed, with no resync" {
  var room = Room()
  (is_peer_restored, is_hub_restored) = each((true, false), (false, true), (true, true))
  if is_peer_restored { room.clients[ann].restart() }
  if is_hub_restored { room.server.restart() }
  expect room.clients[ann].needs_to_send() == is_peer_restored
  expect room.server.needs_to_send("ann") == is_hub_restored
  _ = room.rounds(3)
  expect room.rests_at(Board { title: "Plan" }) and room.story.is_seamless()
}

test "the answer that resumes a session is sent again if it's lost" {
  var room = Room()
  room.clients[ann].restart()
  _ = room.rounds(1)
  room.peer_speaks(ann)
  expect room.server.send("ann") is :update(_, _)  // This is lost.
  expect room.rounds(2) == 2
  expect room.rests_at(Board { title: "Plan" })
}

test "a hub that goes back to an older save wakes its peers, even if they have new sessions" {
  var room = Room()
  save = room.server.save()
  room.clients[ann].value.add("tea", 1)
  room.clients[ann].restart()
  room.clients[bo] = new_client("bo")
  _ = room.rounds(4)
  expect room.rests_at(board_with(["tea"]))
  room.server.restore(save)

  // Ann is woken, told to leave, given a ticket and sent the snapshot, which she acknowledges.
  _ = room.rounds(5)
  expect room.rests_at(Board { title: "Plan" })
}

test "a peer whose session a late request has replaced is woken, whatever is lost" {
  var room = Room(), earlier_run = new_client("ann")
  room.server.value.add("tea", 1)
  expect room.server.receive("ann", earlier_run.send()) == :joined

  // The tea is in the new session's snapshot, so the hub has no edits for Ann.
  for _ in 0..each(0..3) { _ = room.server.send("ann") }  // These are lost.
  _ = room.rounds(4)
  expect room.rests_at(board_with(["tea"]))
}

test "the acknowledgment of a snapshot is sent again if it's lost" {
  var room = Room()
  room.clients.push(new_client("cy"))
  _ = room.rounds(1)
  _ = room.clients[cy].send()  // This is lost.
  expect room.server.needs_to_send("cy") and not room.clients[cy].needs_to_send()
  expect room.rounds(3) == 3
  expect room.rests_at(Board { title: "Plan" })
}

test "a hub that answers every message doesn't keep a peer talking" {
  var server = new_server(), client = joined_client("ann", edit server)
  if each(false, true) { client.value.add("tea", 1) }
  expect client.needs_to_send()
  _ = client.sync(edit server)
  expect not client.needs_to_send() and not server.needs_to_send("ann")
}

test "once a session has had edits, no number of empty updates needs an answer" {
  var room = Room()
  room.server.value.add("tea", 1)
  _ = room.rounds(2)
  for _ in 0..3 {
    room.hub_speaks(ann)
    room.peer_speaks(bo)
    expect room.is_silent()
  }
}

test "ends fall silent on a slow link too, where their messages cross and pile up" {
  var server = new_server(Board { title: "Plan" }), client = new_client("ann")
  var to_hub = List<ToHub<Change>?>.filled(each(1..6), none)
  var to_peer = List<ToPeer<Board, Change>?>.filled(each(1..6), none)
  for spell in 0..4 {
    if spell == 1 { client.restart() }
    if spell == 2 { server.restart() }
    if spell == 3 {
      client.value.add("tea", 1)
      server.value.add("jam", 1)
    }

    for _ in 0..60 {
      to_hub.push(if client.needs_to_send() { client.send() } else { none })
      to_peer.push(if server.needs_to_send("ann") { server.send("ann") } else { none })
      if to_hub.remove(0) is some(message) { _ = server.receive("ann", message) }
      if to_peer.remove(0) is some(message) { _ = client.receive(message) }
    }

    expect to_hub.all(message => message is none) and to_peer.all(message => message is none)
  }

  expect server.value == board_with(["tea", "jam"]) and client.value == server.value
}

test "a late message doesn't call off an acknowledgment" {
  var room = Room()
  room.clients[ann].value.add("tea", 1)
  _ = room.rounds(2)
  late = (room.clients[ann].send(), room.server.send("bo"))
  room.clients[ann].value.add("jam", 1)
  room.peer_speaks(ann)
  room.hub_speaks(bo)
  expect room.server.receive("ann", late.0) == :ignored
  expect room.clients[bo].receive(late.1) == :ignored
  expect room.server.needs_to_send("ann") and room.clients[bo].needs_to_send()
}

test "a restored hub that has heard from a peer still has to resume its session" {
  var room = Room()
  room.server.restart()
  room.peer_speaks(ann)
  expect room.server.needs_to_send("ann")
}

fn checksum_of_untitled(board: Board) -> u32 {
  if board.title != "" { panic("a changed board was checksummed") }
  0
}

test "asking doesn't checksum the changes, as sending does" {
  differ = Differ { diff, patch, checksum: checksum_of_untitled }
  var server = Server(differ, Board {})
  var client = Client("ann", differ, Board {})
  for _ in 0..2 { _ = client.sync(edit server) }
  client.value.title = "Mine"
  server.value.title = "Theirs"
  expect client.needs_to_send() and server.needs_to_send("ann")
}
