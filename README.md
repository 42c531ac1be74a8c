# shadowsync
Keeps freely edited copies of a value in step, by differential synchronization. Your app goes on
editing its own value, and records no operations. You supply `diff` and `patch` and carry the
messages, which may be lost, repeated or reordered. The package keeps the shadows, their backups and
the unacknowledged edits, for a `Hub` and any number of `Peer`s. For just two copies, make one the
hub.

Add it with `stet add DIR team/shadowsync`, and put `may use Random` below its entry in your
package.stet. It draws one random id for each Hub or Peer, and does no other input or output.

```stet
import json { Json }
import team/shadowsync { Differ, Hub, Peer }

data Note is Json { title: Text = "", likes: Size = 0 }
type Change is Json = retitle(before: Text, after: Text) | like(Int)

fn diff(before: Note, after: Note) -> List<Change> {
  var changes = List<Change>()
  if after.title != before.title { changes.push(:retitle(before.title, after.title)) }
  if after.likes != before.likes { changes.push(:like(after.likes - before.likes)) }
  changes
}

// Returns false, and changes nothing, if the edit no longer fits.
fn patch(edit note: Note, change: Change) -> Bool {
  match change {
    :retitle(before, after) if note.title == before => note.title = after
    :retitle(_, _) => return false
    :like(more) => note.likes = Size.of(note.likes.saturating_add(more)) else return false
  }

  true
}

fn main() {
  differ = Differ.new(diff, patch)
  var theirs = Note { title: "Plan" }, hub = Hub<Text, Note, Change>.new(differ)
  var mine = Note {}, peer = Peer.new(differ, mine)
  mine.likes += 1

  // An app does this on a timer, with its network between each send and receive.
  for _ in 0..2 {
    _ = hub.receive("ann", edit theirs, peer.send(mine))
    answer = hub.send("ann", theirs) else continue
    lost = match peer.receive(edit mine, answer) {
      :ignored | :out_of_step => []
      :merged(report) => report.rejected_there
      :resynced(resync) =>
        resync.rejected_there + resync.unconfirmed + differ.apply(edit mine, resync.unsent)
    }

    for change in lost { Console.print("Please check this edit: {change}") }
  }

  Console.print("{mine.title}: {theirs.likes} like")  // Plan: 1 like
}
```

demo/main.stet is a longer program, with messages in JSON, a conflict and a server that restarts.

## Using it
| Call | What it does |
|-|-|
| `Differ.new(diff, patch)` | Bundles your functions with a checksum of the value's JSON, which ignores the order of Maps and Sets. If that order matters, or the value has no JSON or contains itself, write `Differ { diff, patch, checksum }`. |
| `differ.apply(edit value, edits)` | Applies the edits that fit, and returns the rest. |
| `peer.send(working)`, `hub.send(name, working)` | Returns the next message. Keep calling it even when nothing has changed, but see "Slow links". It fails with `BadDiff` if your patch refuses what your diff just made. |
| `peer.receive(edit working, message)`, `hub.receive(name, edit working, message)` | Brings in the other end's edits, and says what happened. |
| `peer.is_settled(working)` | Says whether the hub has acknowledged every local change. |
| `hub.peers()`, `hub.remove(name)` | Lists the peers, or forgets one. The hub never forgets a peer by itself. |

The messages, `ToHub` and `ToPeer`, can be written as JSON or bytes if your types can. A hub can
answer each message, or push on its own timer. Give each Peer its own name, and keep that name when
it reconnects. Signing peers in is up to you. A peer can send any edit, so `patch` mustn't panic on
one, and `diff` mustn't panic on any values that edits can lead to.

**Undo.** Keep undo history of the working copy alone. Putting an earlier one back is an edit like any
other, so it also undoes what has arrived from others since. A Peer or a Hub can't be copied, and nor
can anything that holds one, since an old copy would repeat or lose edits. You can move them, borrow
them, and keep them in records and maps.

**Conflicts.** An edit that no longer fits the other end's working copy is reported to both ends, as
`rejected_here` and `rejected_there`. The next sync undoes it for its author. The two ends are always
the hub and one peer, so a peer whose edit the hub has accepted isn't told if it then loses to another
peer's. It just receives the edit that replaces it.

**Resyncs.** When a peer first joins, the shadows disagree, or either end restarts, the peer's working
copy is replaced with the hub's. `:resynced` hands back what that took away:
- `unsent` has the changes that the hub doesn't have, so applying them again can't apply them twice.
  They came after any rejected or `unconfirmed` edits, and may build on those or undo them.
- `unconfirmed` has the edits that were in flight to a hub which has since restarted or removed the
  peer. It may or may not have applied them.
- `replaced` is the old working copy.

**What can still be lost.** These edits are only in `replaced`:
- Changes that a working copy already held when its Peer was made. That includes what your app saved
  while it was offline, if it then restarted.
- Edits that a hub acknowledged and then lost, so a hub that saves its value should do so before it
  sends.

**Endless resyncs.** Both ends need the same patch and checksum, or they'll keep resyncing.

**The order of keys.** The default checksum ignores the order of a Map or a Set at any depth, so a
relay or a database may sort your JSON's keys. It still notices the order of a list. An app whose Map
or Set order matters needs its own checksum, and a transport that leaves that order alone. It matters,
for example, if your patch fills a list by looping over a Map. If you write a type's JSON by hand, any
lists in it are taken to be in order.

**Slow links.** Pacing is up to your app. On a slow link, wait for an answer or a timeout before you
send again, since the hub can answer each request to join with the whole value. For a value of
100,000 keys, 30 requests drew 68 MB of snapshots.

**Cost.** Each `send` makes at most one diff. Each batch of edits costs each end one copy and one
checksum of the value. An end keeps one copy for each session, or two while a batch is in flight.
slow/main.stet times a round trip with one edit to a Map of 100,000 keys.

## What's proved
The proofs are checked for sample values: the counters in laws/ and, for the first four points below,
the demo's shopping list. They don't cover your own diff and patch.

**One call,** whatever the message holds:
- An update is merged exactly when it's for the current session, has news, and fits the shadow. Its
  edits are then tried on the working copy once, in order. One that's ignored or out of step leaves
  the working copy alone.
- `applied` and `rejected_here` are exactly the edits that did and didn't fit, and the acknowledgment
  names exactly the second kind. `rejected_there` is exactly the edits that an acknowledgment names.
- A resync sorts the batch in flight by the receipt that it finds in the snapshot. If that says the
  batch arrived, only its rejected edits are handed back.
- An end that reports `:out_of_step` asks for a resync in its next message, unless its session has been
  replaced or removed by then.
- The hub owes no resync to a peer that has just joined or been removed, and no snapshot to one that
  it has just heard from in its session. `peers()` lists each peer that `send` has a message for,
  once. A call for one peer leaves the others' sessions alone.

**A Peer and a Hub that share counters** (laws/resyncs.stet), however messages are lost, repeated or
reordered. An update's checksum may be damaged, requests from the peer's earlier runs may turn up, and
the hub may restart or remove the peer. The peer's edits may not fit, and its app applies `unsent`
again.
- No edit is applied twice, the peer's are never echoed, and the hub has none that the peer was told
  didn't fit.
- From any point, four good round trips leave the copies the same, with every edit that wasn't
  reported as rejected or `unconfirmed`. In a good one, nobody edits, nothing is lost, and no late
  message arrives.
- Nothing is `unconfirmed` unless the hub has restarted or removed the peer.
- Lost, repeated and reordered messages alone cause no resync after the first.

That proof follows one run of one peer. Each batch is a single edit, the hub's edits always fit, and
other peers' edits are stood in for by the hub's own. A hub that restarts keeps its working copy, and
draws an id that it hasn't used.

**Also, for counters:**
- A hub never merges the same message from a peer twice, whatever it's sent in between. Nor does a
  peer, as long as the hub doesn't give two of its requests the same session.
- Between the two ends of one session whose edits all fit, the shadows never disagree, and two good
  round trips are enough. That's proved of the layer beneath Peer and Hub (laws/two_ends.stet).

## What's only tested
The rest is tested by examples, and by a hub and three peers on a random network with damaged
messages and restarts. There, each report is checked against what the other end did, and each edit is
followed until it arrives, is reported, is handed back or is overwritten by its author. That covers
passing edits between peers, a peer that restarts, and whole runs with longer batches or with edits of
the hub's that don't fit. `is_settled`, the default checksum and the message formats are only tested
too. test/readme.sh runs the example above, and proves that no edit makes its diff or patch panic.
test/undo.sh and test/copies.sh check that the compiler refuses an app that copies a Peer or a Hub.

Whether the shadows agree is checked at run time, by a 32-bit checksum. It covers the value, and not
the ids or the list of rejections, so carry messages over something that detects damage. Telling a
restarted end from its earlier run relies on 53 random bits, whose spread is tested.
