# shadowsync
Keeps freely edited copies of a value in step, by differential synchronization. Your app goes on
editing its own value, and records no operations. You supply `diff` and `patch` and carry the
messages, which may be lost, repeated or reordered. The package keeps the shadows, their backups and
the unacknowledged edits, for a `Hub` and any number of `Peer`s. For just two copies, make one the
hub.

Add it with `stet add DIR team/shadowsync`, and put `may use Random` below its entry in your
package.stet. It draws one random id for each Hub or Peer, and does no other input or output.

```stet
import json { Json }
import team/shadowsync { Differ, Hub, Peer }

data Note is Json { title: Text = "", likes: Int = 0 }
type Change is Json = retitle(before: Text, after: Text) | like(Int)

fn diff(before: Note, after: Note) -> List<Change> {
  var changes = List<Change>()
  if after.title != before.title { changes.push(:retitle(before.title, after.title)) }
  if after.likes != before.likes { changes.push(:like(after.likes - before.likes)) }
  changes
}

// Returns false, and changes nothing, if the edit no longer fits.
fn patch(edit note: Note, change: Change) -> Bool {
  match change {
    :retitle(before, after) if note.title == before => note.title = after
    :retitle(_, _) => return false
    :like(more) => note.likes = note.likes.checked_add(more) else return false
  }

  true
}

fn main() {
  differ = Differ.new(diff, patch)
  var theirs = Note { title: "Plan" }, hub = Hub<Text, Note, Change>.new(differ)
  var mine = Note {}, peer = Peer.new(differ, mine)
  mine.likes += 1

  // An app does this on a timer, with its network between each send and receive.
  for _ in 0..2 {
    _ = hub.receive("ann", edit theirs, peer.send(mine))
    answer = hub.send("ann", theirs) else continue
    lost = match peer.receive(edit mine, answer) {
      :ignored | :out_of_step => []
      :merged(report) => report.rejected_there
      :resynced(resync) =>
        resync.rejected_there + resync.unconfirmed + differ.apply(edit mine, resync.unsent)
    }

    for change in lost { Console.print("Please check this edit: {change}") }
  }

  Console.print("{mine.title}: {theirs.likes} like")  // Plan: 1 like
}
```

demo/main.stet is a longer program, with messages in JSON, a conflict and a server that restarts.

## Using it
| Call | What it does |
|-|-|
| `Differ.new(diff, patch)` | Bundles your functions with a checksum of the value's JSON. For a value that has no JSON or contains itself, write `Differ { diff, patch, checksum }`. |
| `differ.apply(edit value, edits)` | Applies the edits that fit, and returns the rest. |
| `peer.send(working)`, `hub.send(name, working)` | Returns the next message. Keep calling it even when nothing has changed. It fails with `BadDiff` if your patch refuses what your diff just made. |
| `peer.receive(edit working, message)`, `hub.receive(name, edit working, message)` | Brings in the other end's edits, and says what happened. |
| `peer.is_settled(working)` | Says whether the hub has acknowledged every local change. |
| `hub.peers()`, `hub.remove(name)` | Lists the peers, or forgets one. The hub never forgets a peer by itself. |

The messages, `ToHub` and `ToPeer`, can be written as JSON or bytes if your types can. A hub can
answer each message, or push on its own timer. Give each Peer its own name, and keep that name when
it reconnects. Signing peers in is up to you.

**Conflicts.** An edit that no longer fits the other end's working copy is reported to both ends, as
`rejected_here` and `rejected_there`. The next sync undoes it for its author.

**Resyncs.** When a peer first joins, the shadows disagree, or either end restarts, the peer's working
copy is replaced with the hub's. `:resynced` hands back what that took away:
- `unsent` has the changes that the hub doesn't have, which are safe to apply again.
- `unconfirmed` has the edits that were in flight to a hub which has since lost the session. It may or
  may not have applied them.
- `replaced` is the old working copy.

An acknowledged edit isn't handed back, so a hub that saves its value should do so before it sends.
Both ends need the same patch and checksum, or they'll keep resyncing.

**Cost.** Each `send` makes at most one diff. Each batch of edits costs each end one copy and one
checksum of the value. An end keeps one copy for each session, or two while a batch is in flight.

## What's proved
The proofs are checked for the counters in laws/ and, for the first two below, the demo's shopping
list. They don't cover your own diff and patch.
- A message that's merged tries each of its edits on the working copy once, in order. One that's
  ignored or out of step leaves the working copy alone.
- An end that reports `:out_of_step` asks for a resync in its next message, if it receives nothing
  first.
- A hub never merges the same message from a peer twice, whatever it's sent in between. Nor does a
  peer, as long as the hub doesn't give two of its requests the same session.
- Within one session between two ends that share counters, however updates are lost, repeated or
  reordered: no edit is applied twice or echoed, the shadows never disagree, and two good round trips
  leave both ends with every edit. The changes that would be handed back as unsent, given the hub's
  receipt, are exactly those that the hub lacks.

## What's only tested
The rest is tested by examples, and by a hub and three peers on a random network with damaged
messages and restarts. That covers joining, carrying the hub's receipt through a resync, passing edits
between peers, reporting edits that don't fit, and the message formats.

Whether the shadows agree is checked at run time, by a 32-bit checksum. Telling a restarted end from
its earlier run relies on 53 random bits.
