# shadowsync
This package keeps several copies of a value in step while people edit them, even over a network
that loses, repeats or reorders messages. It's for an app that wants live sharing without recording
its users' operations. Your app goes on editing its own value, which is called its *working copy*.

One end is the `Hub`, and any number of `Peer`s join it. Each end keeps a *shadow*, which is its
record of what the other end last saw, and sends the difference between that and its working copy.
This is known as differential synchronization. The package looks after the shadows and makes up for
lost messages. You write the functions that compare and change your value, and you carry the
messages.

## Keeping two copies in step
Add the package with `stet add DIR team/shadowsync`, and put `may use Random` below its entry in
your package.stet. It draws one random id for each Hub or Peer that you make or restore, and does no
other input or output. Then there are three steps:

1. Write `diff`, which lists the edits that turn one value into another, and `patch`, which applies
   one edit if it still fits. A peer can send any edit, so `patch` mustn't panic on one, and `diff`
   mustn't panic on any values that edits can lead to.
2. Make one copy the hub, and the other a peer. The peer takes the hub's value when it joins.
3. Keep calling `send` at each end, and pass each message to the other end's `receive`.

In this program, Ann likes a note before she has joined. She gets the hub's title, and the hub gets
her like.

```stet
import json { Json }
import team/shadowsync { Differ, Hub, Peer }

data Note is Json { title: Text = "", likes: Size = 0 }
type Change is Json = retitle(before: Text, after: Text) | like(Int)

fn diff(before: Note, after: Note) -> List<Change> {
  var changes = List<Change>()
  if after.title != before.title { changes.push(:retitle(before.title, after.title)) }
  if after.likes != before.likes { changes.push(:like(after.likes - before.likes)) }
  changes
}

// Returns false, and changes nothing, if the edit no longer fits.
fn patch(edit note: Note, change: Change) -> Bool {
  match change {
    :retitle(before, after) if note.title == before => note.title = after
    :retitle(_, _) => return false
    :like(more) => note.likes = Size.of(note.likes.saturating_add(more)) else return false
  }

  true
}

fn main() {
  differ = Differ.new(diff, patch)
  var theirs = Note { title: "Plan" }, hub = Hub<Text, Note, Change>.new(differ)
  var mine = Note {}, peer = Peer.new(differ, mine)
  mine.likes += 1

  // An app does this on a timer, with its network between each send and receive.
  for _ in 0..2 {
    _ = hub.receive("ann", edit theirs, peer.send(mine))
    answer = hub.send("ann", theirs) else continue
    lost = match peer.receive(edit mine, answer) {
      :ignored | :out_of_step => []
      :merged(report) => report.rejected_there
      :resynced(resync) =>
        resync.rejected_there + resync.unconfirmed + differ.apply(edit mine, resync.unsent)
    }

    for change in lost { Console.print("Please check this edit: {change}") }
  }

  Console.print("{mine.title}: {theirs.likes} like")  // Plan: 1 like
}
```

demo/main.stet is a longer program, with two peers, messages in JSON, a conflict and a server that
restarts.

### What `receive` tells a peer
- `:merged` means that the hub's edits are now in the working copy. Its report lists any edits that
  no longer fit. Those in `rejected_there` were your own, and syncing undoes them.
- `:resynced` means that the working copy has been replaced with the hub's. That happens when a peer
  first joins, when the shadows disagree, and when an end restarts without a current save. Your
  local changes are handed back, so apply those in `unsent` again. The hub may or may not have those
  in `unconfirmed`, so show them to your user.
- `:ignored` and `:out_of_step` leave the working copy alone, and you only need to keep sending.

### The calls
| Call | What it does |
|-|-|
| `Differ.new(diff, patch)` | Bundles your functions with a checksum of the value's JSON. Both ends need the same Differ. |
| `differ.apply(edit value, edits)` | Applies the edits that fit, and returns the rest. |
| `peer.send(working)`, `hub.send(name, working)` | Returns the next message. It fails with `BadDiff` if your patch refuses what your diff just made. |
| `peer.receive(edit working, message)`, `hub.receive(name, edit working, message)` | Brings in the other end's edits, and says what happened. |
| `peer.needs_to_send(working)`, `hub.needs_to_send(name, working)` | Says whether that end has anything to send. |
| `peer.is_settled(working)` | Says whether the peer is in a session, and the hub has acknowledged every local change. |
| `hub.peers()`, `hub.remove(name)` | Lists the peers, or forgets one. The hub never forgets a peer by itself. |
| `peer.save(working)`, `hub.save(working)` | Returns a `PeerSave` or a `HubSave`, which holds the end and its working copy. |
| `Peer.restore(differ, save)`, `Hub.restore(differ, save)` | Returns the end and its working copy, or fails with `BadSave`. |

The messages, `ToHub` and `ToPeer`, can be written as JSON or bytes if your types can. A hub can
answer each message, or send on its own timer. Give each Peer its own name, and keep that name when
it reconnects. Signing peers in is up to you.

## Going further
- [Syncing in detail](docs/syncing.md) covers conflicts, resyncs, undo, checksums, slow links and
  costs.
- [Saving](docs/saving.md) shows how to carry on after a restart, with offline edits intact. If you
  keep a save inside a record of your own, that record has to say `is_saved = true`, or your
  upgrades will be silently skipped.
- [Staying quiet](docs/staying-quiet.md) shows how to send only when there's something to say.
- [Upgrading your app](docs/upgrading.md) says what to do when the type of your value or your edits
  changes.

## Limits
- An app that doesn't save can lose edits when it restarts. [Saving](docs/saving.md#limits) has some
  limits of its own.
- A 32-bit checksum tells whether the shadows agree. It doesn't cover the rest of a message, so
  carry messages over something that detects damage.
- Stet can't read back JSON that's nested more than 100 levels deep. If a peer's edits can nest your
  value that deeply, have `patch` refuse them, or the hub's saves and snapshots will be unreadable.
- A relay may sort your JSON's keys. But one that respells numbers or strings, such as `1.0` as `1`,
  can keep a peer from joining, because the checksum may no longer match.
- Idle messages repeat the last batch's rejections, so they stay large after a large batch of edits
  is rejected.
- A restored Peer can't talk to a hub from before this package had saves, and a peer from then can't
  resume its session with a restored Hub. So give both ends a newer release of the package before
  you restore either.

## What's proved
The proofs are about sample values, mainly the pair of counters in laws/counters.stet. They don't
cover your own `diff` and `patch`.

These hold for one peer and a hub, however their messages are lost, repeated or reordered, and even
if the hub forgets the peer:
- No edit is applied twice, and the peer's edits are never echoed back to it.
- From any point, four round trips make the copies the same, if both ends send, nobody edits and
  nothing else goes wrong. They then have every edit that wasn't reported as rejected or
  `unconfirmed`.
- Nothing is `unconfirmed` unless the hub has forgotten the peer, and a bad network alone causes no
  resync after the first.
- If neither end needs to send, the copies are the same, unless the hub has forgotten the peer.

That proof, in laws/resyncs.stet, assumes that the peer applies `unsent` and never restarts, that no
save is restored, that each message has at most one edit, and that the hub's edits always fit. A hub
that starts afresh keeps its working copy, and draws an id that it hasn't used.

These hold for a single call, whatever the message or the save holds:
- A merged message's edits are tried once, in order, and the report lists exactly those that did and
  didn't fit. A message that's ignored or out of step leaves the working copy alone.
- A resync hands back the edits in flight according to what the hub says became of them, if the peer
  has never been restored.
- A call to the hub for one peer leaves the other peers' sessions alone.
- An end with a change that hasn't been acknowledged says that it needs to send.
- No save makes restoring panic. A restored end has the save's working copy, and at the same
  revision, its edits in flight. A save of a later revision is refused.

`stet prove --list-claims` lists every claim, including finer ones than these.

## What's only tested
The rest is tested by examples, and by hubs and peers that edit at once on a random network:
- Edits pass between several peers, with longer messages, conflicts at both ends and peers that
  restart.
- A good save is accepted, and restoring one doubles no edit and silently loses none, within the
  limits on saving. Saves also stay small.
- Your upgrades reach everything in a save, and ends lose nothing as they upgrade.
- Ends that only send when they need to come level, and then fall silent.
- The default checksum, `is_settled` and the forms of messages and saves behave as described.
- A restarted end is told from its earlier run by 53 random bits, which are well spread.
- An app that copies a Peer or a Hub doesn't compile, and the examples here and in docs/ run as
  shown.
