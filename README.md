# shadowsync
Keeps freely edited copies of a value in step, by differential synchronization. Your app goes on
editing its own value, and records no operations. You supply `diff` and `patch` and carry the
messages, which may be lost, repeated or reordered. The package keeps the shadows, their backups and
the unacknowledged edits, for a `Hub` and any number of `Peer`s. For just two copies, make one the
hub.

Add it with `stet add DIR team/shadowsync`, and put `may use Random` below its entry in your
package.stet. It draws one random id for each Hub or Peer that you make or restore, and does no other
input or output.

```stet
import json { Json }
import team/shadowsync { Differ, Hub, Peer }

data Note is Json { title: Text = "", likes: Size = 0 }
type Change is Json = retitle(before: Text, after: Text) | like(Int)

fn diff(before: Note, after: Note) -> List<Change> {
  var changes = List<Change>()
  if after.title != before.title { changes.push(:retitle(before.title, after.title)) }
  if after.likes != before.likes { changes.push(:like(after.likes - before.likes)) }
  changes
}

// Returns false, and changes nothing, if the edit no longer fits.
fn patch(edit note: Note, change: Change) -> Bool {
  match change {
    :retitle(before, after) if note.title == before => note.title = after
    :retitle(_, _) => return false
    :like(more) => note.likes = Size.of(note.likes.saturating_add(more)) else return false
  }

  true
}

fn main() {
  differ = Differ.new(diff, patch)
  var theirs = Note { title: "Plan" }, hub = Hub<Text, Note, Change>.new(differ)
  var mine = Note {}, peer = Peer.new(differ, mine)
  mine.likes += 1

  // An app does this on a timer, with its network between each send and receive.
  for _ in 0..2 {
    _ = hub.receive("ann", edit theirs, peer.send(mine))
    answer = hub.send("ann", theirs) else continue
    lost = match peer.receive(edit mine, answer) {
      :ignored | :out_of_step => []
      :merged(report) => report.rejected_there
      :resynced(resync) =>
        resync.rejected_there + resync.unconfirmed + differ.apply(edit mine, resync.unsent)
    }

    for change in lost { Console.print("Please check this edit: {change}") }
  }

  Console.print("{mine.title}: {theirs.likes} like")  // Plan: 1 like
}
```

demo/main.stet is a longer program, with messages in JSON, a conflict and a server that restarts.

## Using it
| Call | What it does |
|-|-|
| `Differ.new(diff, patch)` | Bundles your functions with a checksum of the value's JSON, which ignores the order of Maps and Sets. If that order matters, or the value has no JSON or contains itself, write `Differ { diff, patch, checksum }`. Either can have a `revision`.  |
| `differ.apply(edit value, edits)` | Applies the edits that fit, and returns the rest. |
| `peer.send(working)`, `hub.send(name, working)` | Returns the next message. Keep calling it on a timer. It fails with `BadDiff` if your patch refuses what your diff just made. |
| `peer.needs_to_send(working)`, `hub.needs_to_send(name, working)` | Says whether that end has anything to send. If it hasn't, you can skip `send`. |
| `peer.receive(edit working, message)`, `hub.receive(name, edit working, message)` | Brings in the other end's edits, and says what happened. |
| `peer.is_settled(working)` | Says whether the peer is in a session, and the hub has acknowledged every local change. |
| `hub.peers()`, `hub.remove(name)` | Lists the peers, or forgets one. The hub never forgets a peer by itself. |
| `peer.save(working)`, `hub.save(working)` | Returns a `PeerSave` or a `HubSave`, which holds the end and its working copy. |
| `Peer.restore(differ, save)`, `Hub.restore(differ, save)` | Returns the end and its working copy, or fails with `BadSave`. |

The messages, `ToHub` and `ToPeer`, can be written as JSON or bytes if your types can. A hub can
answer each message, or push on its own timer. Give each Peer its own name, and keep that name when
it reconnects. Signing peers in is up to you. A peer can send any edit, so `patch` mustn't panic on
one, and `diff` mustn't panic on any values that edits can lead to.

## Going further
- [Syncing in detail](docs/syncing.md) covers conflicts, resyncs, undo, checksums, slow links and costs.
- [Saving](docs/saving.md) shows how to carry on after a restart, with offline edits intact. If you keep
  a save inside a record of your own, that record has to say `is_saved = true`.
- [Staying quiet](docs/staying-quiet.md) shows how to send only when there's something to say.
- [Upgrading your app](docs/upgrading.md) says what to do when the type of your value or your edits changes.

## Limits
- Stet can't read back JSON that's nested more than 100 levels deep. If a peer's edits can nest your value
  that deeply, have `patch` refuse them, or the hub's saves and snapshots will be unreadable.
- A relay may sort your JSON's keys. But one that respells numbers or strings, such as `1.0` as `1`, can
  keep a peer from joining, because the checksum may no longer match.
- Idle messages repeat the last batch's rejections, so they stay large after a large batch is rejected.
- A restored Peer can't talk to a hub from before this package had saves, and a peer from then can't resume
  its session with a restored Hub. So upgrade both ends before you restore either.

## What's proved
The proofs are about sample values, and don't cover your own diff and patch. They use the counters in
laws/, and "Merging and resyncing" uses the demo's shopping list too. Each point under the first three
headings is about one call, whatever the message or the save holds.

**Merging and resyncing**
- An update is merged exactly when it's for the current session, has news, and fits the shadow. There
  are two exceptions: the session is still being resumed after a restore, or the hub's batch of edits
  has crossed with the peer's, which goes first.
- A merged update's edits are tried on the working copy once, in order. An update that's ignored or
  out of step leaves the working copy alone.
- `applied` and `rejected_here` are exactly the edits that did and didn't fit, and the acknowledgment
  names exactly the second kind. `rejected_there` is exactly the edits that an acknowledgment names.
- If a resync's snapshot says that the peer's batch in flight arrived, only its rejected edits are
  handed back. If it says that it didn't, the batch is `unsent`, and if it can't say, `unconfirmed`.
  For a restored peer, that's only proved if the snapshot can say, and counts no batch that the peer
  has no record of sending.
- An end that reports `:out_of_step` asks for a resync in its next message, unless its session has been
  replaced or removed by then.

**Peers and saves**
- The hub owes no resync to a peer that has just joined or been removed, and no snapshot to one whose
  update has just arrived in its session.
- `peers()` lists each peer that `send` has a message for, once. A call for one peer leaves the others'
  sessions alone.
- No save makes restoring panic (laws/saves.stet). If it succeeds, the end has the save's working copy.
  At the same revision, it also has the save's versions and batches in flight, and its shadows match the
  saved checksums. That a good save is accepted is only tested.
- A save of a later revision is refused. After one of an earlier revision, a Peer keeps its shadow and its
  batch in flight, and waits for a snapshot. Each of a Hub's sessions is then a new one, which starts from
  the working copy. That it keeps the old ones' receipts is only tested.
- A snapshot carries the hub's revision in its checksum. A peer with another revision refuses it, if the
  two ends' checksums of the value are the same.
- A hub that's restored at the same revision neither merges nor sends a session's edits until that's
  resumed. An out-of-date request to resume leaves the session's id and shadows alone. Judging whether
  it's safe to resume is only tested.
- A Peer that has just been restored holds at most three lists of its earlier launches' changes.
- If a snapshot shows that the hub has forgotten a restored peer, the changes from its save are all
  `unconfirmed`, and only later ones are `unsent`. Finding the save's changes is only tested.

**Asking `needs_to_send`**
- An end says yes if it has a change that isn't acknowledged, or edits have just arrived. A peer also
  says yes while it's joining or resuming.
- A hub says no for a name that it doesn't list. After a no for one that it does, its message would have
  had no edits.
- A peer in a session that has just sent says yes only for its own changes. So does a hub that has just
  sent an update, if it has noted hearing from the peer in that session. Making that note is only
  tested, so nothing proves that a hub ever says no for a peer that it lists.
- An update with no edits doesn't turn a hub's no into a yes, unless it calls for a resync.

**Whole runs of a Peer and a Hub that share counters** (laws/resyncs.stet). Messages may be lost,
repeated or reordered, an update's checksum may be damaged, and requests to join from the peer's earlier
runs may turn up. The hub may forget the peer, by starting afresh or removing it. The peer's edits may
not fit, and its app applies `unsent` again.
- No edit is applied twice, the peer's are never echoed, and the hub has none that the peer was told
  didn't fit.
- From any point, four good round trips leave the copies the same, with every edit that wasn't
  reported as rejected or `unconfirmed`. In a good one, both ends send without asking, nobody edits,
  nothing is lost, and no late message arrives.
- Nothing is `unconfirmed` if the hub has never forgotten the peer.
- Lost, repeated and reordered messages alone cause no resync after the first.
- Whenever both ends say no to `needs_to_send`, the copies are the same, unless the hub has forgotten
  the peer and doesn't list it.

That proof follows one run of one peer, and restores no saves. Each batch is a single edit, the
hub's edits always fit, and other peers' edits are stood in for by the hub's own. A hub that
starts afresh keeps its working copy, and draws an id that it hasn't used.

**Also, for counters:**
- A run of a hub never merges the same message from a peer twice, whatever it's sent in between. Nor does a
  peer, as long as neither end is restored and the hub doesn't give two of its requests the same
  session.
- Between the two ends of one session whose edits all fit, the shadows never disagree, and two good
  round trips are enough. That's proved of the layer beneath Peer and Hub (laws/two_ends.stet).

## What's only tested
The rest is tested by examples, and by a hub and three peers on a random network with damaged
messages and restarts. There, each report is checked against what the other end did, and each edit
is followed until it arrives, is reported, is handed back or is overwritten by its author. That
covers passing edits between peers, a peer that restarts, and whole runs with longer batches or with
edits of the hub's that don't fit. `is_settled`, the default checksum and the message formats are
only tested too. test/readme.sh runs the examples above, and proves that no edit makes their diff
or patch panic. test/undo.sh and test/copies.sh check that the compiler refuses an app that copies a
Peer or a Hub.

Making a save, and all that "Saving" promises about whole runs, are only tested. A hub and two peers
are saved and restored at random, with and without a checksum, and runs with a restart are compared
with the same runs without one. The sizes of saves are only tested too, and so is `unsent` being the net
change across launches.

That your upgrades reach everything in a save is tested on generated saves. That ends lose and double
nothing as they upgrade is tested on random runs with two releases of an app.

That ends which only send on a yes do come level and fall silent is only tested, on those random
networks, with and without restores. slow/main.stet times asking.

Whether the shadows agree is checked at run time, by a 32-bit checksum. It covers the value, and not
the ids or the list of rejections, so carry messages over something that detects damage. Telling a
restarted end from its earlier run relies on 53 random bits, whose spread is tested.
