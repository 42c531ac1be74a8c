# Staying quiet
An app can ask `needs_to_send` on its timer. After a no it can skip `send`, and the save that goes
with it, though it may still send. Asking changes nothing. It costs at most one diff, and no copy or
checksum of the value.

The answer is yes:
- for a Peer that's joining, and for an end that was restored, until its session is resumed.
- for an end with a change that the other hasn't acknowledged. One that's undone before it's sent
  doesn't count.
- when the other end needs to hear from this one, as when its edits or its snapshot have just
  arrived, or the hub hasn't yet heard from a peer in a new session.

It's no for two ends that are level and have told each other so, and for a name that isn't among
`hub.peers()`. Once editing stops and messages get through, ends that only send on a yes fall
silent. Until then an end goes on saying yes, so only ask about those that you can reach. A quiet
peer hears of others' edits when the hub sends them, so the hub needs its own timer.

## One limit
A hub can't wake a peer that it has no record of. So after a hub starts afresh or otherwise forgets
a peer, by `remove` or by going back to a save from before it joined, your app has to get one round
trip through unprompted. The easy way is to do that whenever a connection opens, and to close a
peer's connection when you remove it.

## An example
This loop needs the `Phone` and `Server` from [Saving](saving.md):

```stet
fn Phone.tick(edit self) -> ToHub<Change>? {
  if @peer.needs_to_send(@note) { @request() } else { none }
}

// Saves once for all the messages, and not at all if there are none.
fn Server.tick(edit self, connected: [Str]) -> Map<Text, ToPeer<Note, Change>> {
  var messages = Map<Text, ToPeer<Note, Change>>()
  for name in connected {
    if @hub.needs_to_send(name, @note) { messages[name] = @hub.send(name, @note) else continue }
  }

  if not messages.is_empty() { io.save("server.json", json.encode(@hub.save(@note))) }
  messages
}

fn main() {
  var server = Server.open(), ann = Phone.open()

  // Ann's connection has opened, so both ends send without asking.
  greeting = ann.request()
  if server.answer("ann", greeting) is some(answer) { ann.take_answer(answer) }

  // Each end does its half on its own timer, with the network in between.
  var sent = 0
  for second in 0..100 {
    if second == 50 { ann.like() }
    if ann.tick() is some(request) {
      _ = server.hub.receive("ann", edit server.note, request)
      sent += 1
    }

    for _, message in server.tick(["ann"]) {
      ann.take_answer(message)
      sent += 1
    }
  }

  // The first run prints "1 at the hub, in 3 messages".
  Console.print("{server.note.likes} at the hub, in {sent} messages")
}
```
