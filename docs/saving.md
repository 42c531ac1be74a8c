# Saving
A save is plain data, which you can copy, and write as JSON or bytes if your types can. Saving
changes nothing and works at any moment, and a restored end can be edited and saved again while
offline. A *run* of an end lasts from when it's made or restored until it stops.

## When to save
For nothing to be lost or `unconfirmed`, each end should save:
- **after each `send`, and before that message goes out.** If the save fails, drop the message.
- **after each edit of its own.** For a peer, that includes applying a resync's `unsent`, so deal
  with a resync before you save.

A peer should also be saved once it has first joined, and not be edited before then. Ends that save
like this, and restore their latest save, can crash at any time with no resync. A report that came
after the last save may be given again.

## An example
This needs the `Note`, `Change`, `diff` and `patch` from [README.md](../README.md):

```stet
import io
import json { Json }
import team/shadowsync { Differ, Hub, HubSave, Peer, PeerSave, ToHub, ToPeer }

fn differ() -> Differ<Note, Change> { Differ.new(diff, patch) }

type Phone { peer: Peer<Note, Change>, note: Note }

fn Phone.open() -> Phone {
  if not io.exists("phone.json") {
    return Phone { peer: Peer.new(differ(), Note {}), note: Note {} }
  }

  save = json.decode<PeerSave<Note, Change>>(io.read("phone.json"))
  (peer, note) = Peer.restore(differ(), save)
  Phone { peer, note }
}

fn Phone.save(self) { io.save("phone.json", json.encode(@peer.save(@note))) }

fn Phone.like(edit self) {
  @note.likes += 1
  @save()
}

fn Phone.request(edit self) -> ToHub<Change> {
  message = @peer.send(@note)
  @save()
  message
}

fn Phone.take_answer(edit self, answer: ToPeer<Note, Change>) {
  lost = match @peer.receive(edit @note, answer) {
    :ignored | :out_of_step => return
    :merged(report) => report.rejected_there
    :resynced(resync) =>
      resync.rejected_there + resync.unconfirmed + differ().apply(edit @note, resync.unsent)
  }

  for change in lost { Console.print("Please check this edit: {change}") }
  @save()
}

type Server { hub: Hub<Text, Note, Change>, note: Note }

fn Server.open() -> Server {
  if not io.exists("server.json") {
    return Server { hub: Hub.new(differ()), note: Note { title: "Plan" } }
  }

  save = json.decode<HubSave<Text, Note, Change>>(io.read("server.json"))
  (hub, note) = Hub.restore(differ(), save)
  Server { hub, note }
}

fn Server.answer(edit self, name: Str, request: ToHub<Change>) -> ToPeer<Note, Change>? {
  _ = @hub.receive(name, edit @note, request)
  answer = @hub.send(name, @note)
  io.save("server.json", json.encode(@hub.save(@note)))
  answer
}

// The first run prints "Plan: 0 at the hub, 1 here". Each later one delivers the last run's like.
fn main() {
  var server = Server.open(), ann = Phone.open()
  for _ in 0..3 {
    request = ann.request()
    ann.take_answer(server.answer("ann", request) else continue)
  }

  ann.like()  // She's offline now, and then closes her app.
  Console.print("{ann.note.title}: {server.note.likes} at the hub, {ann.note.likes} here")
}
```

## Current and older saves
A save is *current* if its end has received nothing since, and the other end has received no edits
from it but those in flight in the save. For a hub, that goes peer by peer. Restoring one causes no
resync, even if both ends restart. Late messages aside, it takes at most two extra round trips,
whose messages are `:ignored`, and then edits, conflicts and reports go on as before.

An older save may cost a resync, and you needn't know which kind you have.
- A Peer's saved changes that the hub may have taken since come back as `unconfirmed`. Changes made
  after restoring arrive, or come back as `unsent`.
- A Hub goes back to its saved value. Edits that it acknowledged after the save are only in
  `replaced`, and any others arrive once or are handed back.

## Limits
- If the hub has no record of a Peer's saved session, all the unacknowledged changes in the save are
  `unconfirmed`, even if it's current. That's so if the peer hadn't joined yet or was removed, or
  the hub started afresh.
- An end's earlier run must have stopped before you restore it. Its late messages may still arrive.
- An app that goes back to a save must discard any later ones.
- If a peer goes back to a backup, and is saved and restored again before it reaches the hub, the
  changes in between may be `unconfirmed` too. That takes a backup from two or more restores ago, or
  one that holds offline changes from three or more runs.
- That's because, until it hears from the hub, a Peer keeps apart the changes of its first two runs
  that made any. Those of later runs are joined into one net change, all of which is `unconfirmed`
  if the hub may have taken any of it. Changes since the latest restore are never joined. Joined
  changes that cancel out aren't listed, even if the hub took one of them before you went back.

## A bad save
Restoring fails with `:contradiction` if the save contradicts itself, and with `:wrong_checksum` if
its shadows don't match the Differ's checksum, unless the save is from before an
[upgrade](upgrading.md). You can still read `save.working`. Nothing checks the rest of a save, so
store it somewhere that detects damage.

## Size and time
A Peer's save holds the value twice, and its batch in flight. From a restore until the hub answers,
it holds the value three times, and up to three lists of edits, however often it's restored.

A Hub's holds the value once, with the shadows as differences, and each peer's batch in flight. A
change is in those differences at most twice, however many peers lack it, or four times if its
author hasn't caught up since. A shadow is only kept whole if your diff can't reproduce it, as when
the checksum notices something that diff ignores. Saving a Hub takes a few diffs for each peer, so a
busy one should make many peers' messages, save once, and then let them all go out.
