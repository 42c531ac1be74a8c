# shadowsync
Keeps freely edited copies of a value in step, by differential synchronization. Your app goes on
editing its own value, and records no operations. You supply `diff` and `patch` and carry the
messages, which may be lost, repeated or reordered. The package keeps the shadows, their backups and
the unacknowledged edits, for a `Hub` and any number of `Peer`s. For just two copies, make one the
hub.

Add it with `stet add DIR team/shadowsync`, and put `may use Random` below its entry in your
package.stet. It draws one random id for each Hub or Peer that you make or restore, and does no other
input or output.

```stet
import json { Json }
import team/shadowsync { Differ, Hub, Peer }

data Note is Json { title: Text = "", likes: Size = 0 }
type Change is Json = retitle(before: Text, after: Text) | like(Int)

fn diff(before: Note, after: Note) -> List<Change> {
  var changes = List<Change>()
  if after.title != before.title { changes.push(:retitle(before.title, after.title)) }
  if after.likes != before.likes { changes.push(:like(after.likes - before.likes)) }
  changes
}

// Returns false, and changes nothing, if the edit no longer fits.
fn patch(edit note: Note, change: Change) -> Bool {
  match change {
    :retitle(before, after) if note.title == before => note.title = after
    :retitle(_, _) => return false
    :like(more) => note.likes = Size.of(note.likes.saturating_add(more)) else return false
  }

  true
}

fn main() {
  differ = Differ.new(diff, patch)
  var theirs = Note { title: "Plan" }, hub = Hub<Text, Note, Change>.new(differ)
  var mine = Note {}, peer = Peer.new(differ, mine)
  mine.likes += 1

  // An app does this on a timer, with its network between each send and receive.
  for _ in 0..2 {
    _ = hub.receive("ann", edit theirs, peer.send(mine))
    answer = hub.send("ann", theirs) else continue
    lost = match peer.receive(edit mine, answer) {
      :ignored | :out_of_step => []
      :merged(report) => report.rejected_there
      :resynced(resync) =>
        resync.rejected_there + resync.unconfirmed + differ.apply(edit mine, resync.unsent)
    }

    for change in lost { Console.print("Please check this edit: {change}") }
  }

  Console.print("{mine.title}: {theirs.likes} like")  // Plan: 1 like
}
```

demo/main.stet is a longer program, with messages in JSON, a conflict and a server that restarts.

## Using it
| Call | What it does |
|-|-|
| `Differ.new(diff, patch)` | Bundles your functions with a checksum of the value's JSON, which ignores the order of Maps and Sets. If that order matters, or the value has no JSON or contains itself, write `Differ { diff, patch, checksum }`. Either can have a `revision`. See "Upgrading your app". |
| `differ.apply(edit value, edits)` | Applies the edits that fit, and returns the rest. |
| `peer.send(working)`, `hub.send(name, working)` | Returns the next message. Keep calling it on a timer, but see "Staying quiet" and "Slow links". It fails with `BadDiff` if your patch refuses what your diff just made. |
| `peer.needs_to_send(working)`, `hub.needs_to_send(name, working)` | Says whether that end has anything to send. If it hasn't, you can skip `send`. |
| `peer.receive(edit working, message)`, `hub.receive(name, edit working, message)` | Brings in the other end's edits, and says what happened. |
| `peer.is_settled(working)` | Says whether the peer is in a session, and the hub has acknowledged every local change. |
| `hub.peers()`, `hub.remove(name)` | Lists the peers, or forgets one. The hub never forgets a peer by itself. |
| `peer.save(working)`, `hub.save(working)` | Returns a `PeerSave` or a `HubSave`, which holds the end and its working copy. See "Saving". |
| `Peer.restore(differ, save)`, `Hub.restore(differ, save)` | Returns the end and its working copy, or fails with `BadSave`. |

The messages, `ToHub` and `ToPeer`, can be written as JSON or bytes if your types can. A hub can
answer each message, or push on its own timer. Give each Peer its own name, and keep that name when
it reconnects. Signing peers in is up to you. A peer can send any edit, so `patch` mustn't panic on
one, and `diff` mustn't panic on any values that edits can lead to.

**Undo.** Keep undo history of the working copy alone. Putting an earlier one back is an edit like
any other, so it also undoes what has arrived from others since. A Peer or a Hub can't be copied,
and nor can anything that holds one, since an old copy would repeat or lose edits. You can move
them, borrow them, and keep them in records and maps. To outlast a restart, they can be saved.

**Conflicts.** An edit that no longer fits the other end's working copy is reported to both ends, as
`rejected_here` and `rejected_there`. The next sync undoes it for its author. The two ends are always
the hub and one peer, so a peer whose edit the hub has accepted isn't told if it then loses to another
peer's. It just receives the edit that replaces it.

**Resyncs.** When a peer first joins, the shadows disagree, or either end restarts without a current
save, the peer's working copy may be replaced with the hub's. `:resynced` hands back what that took
away:
- `unsent` has the changes that the hub doesn't have, so applying them again can't apply them twice.
  They're one net change, however many launches they span. They came after any rejected or
  `unconfirmed` edits, and may build on those or undo them.
- `unconfirmed` has the edits that were in flight to a hub which has since started afresh or removed
  the peer, and a save's changes whose fate isn't known. The hub may or may not have applied them.
- `replaced` is the old working copy.

**What can still be lost.** These edits are only in `replaced`:
- Changes that a working copy already held when `Peer.new` made its Peer. That includes offline
  changes from before a restart, if your app kept just the working copy and not a save.
- Edits that a hub acknowledged and then lost, so a hub should save before a message goes out.

**Endless resyncs.** Both ends need the same patch, checksum and revision, or they'll keep resyncing.

**The order of keys.** The default checksum ignores the order of a Map or a Set at any depth, so a
relay or a database may sort your JSON's keys. It still notices the order of a list. An app whose Map
or Set order matters needs its own checksum, and a transport that leaves that order alone. It matters,
for example, if your patch fills a list by looping over a Map. If you write a type's JSON by hand, any
lists in it are taken to be in order.

**Slow links.** Pacing is up to your app. On a slow link, wait for an answer or a timeout before you
send again, since the hub can answer each request to join with the whole value. For a value of
100,000 keys, 30 requests drew 68 MB of snapshots.

**Cost.** Each `send` makes at most one diff. Each batch of edits costs each end one copy and one
checksum of the value. An end keeps one copy for each session, or two while a batch is in flight.
slow/main.stet times a round trip with one edit to a Map of 100,000 keys.

## Saving
A save is plain data, which you can copy, and write as JSON or bytes if your types can. Saving
changes nothing and works at any moment, and a restored end can be edited and saved again while
offline.

**When to save.** For nothing to be lost or `unconfirmed`, each end should save:
- **after each `send`, and before that message goes out.** If the save fails, drop the message.
- **after each edit of its own.** For a peer, that includes applying a resync's `unsent`, so deal
  with a resync before you save.

A peer should also be saved once it has first joined, and not be edited before then. Ends that save
like this, and restore their latest save, can crash at any time with no resync. A report that came
after the last save may be given again.

This example needs the first one's `Note`, `Change`, `diff` and `patch`:

```stet
import io
import json { Json }
import team/shadowsync { Differ, Hub, HubSave, Peer, PeerSave, ToHub, ToPeer }

fn differ() -> Differ<Note, Change> { Differ.new(diff, patch) }

type Phone { peer: Peer<Note, Change>, note: Note }

fn Phone.open() -> Phone {
  if not io.exists("phone.json") {
    return Phone { peer: Peer.new(differ(), Note {}), note: Note {} }
  }

  save = json.decode<PeerSave<Note, Change>>(io.read("phone.json"))
  (peer, note) = Peer.restore(differ(), save)
  Phone { peer, note }
}

fn Phone.save(self) { io.save("phone.json", json.encode(@peer.save(@note))) }

fn Phone.like(edit self) {
  @note.likes += 1
  @save()
}

fn Phone.request(edit self) -> ToHub<Change> {
  message = @peer.send(@note)
  @save()
  message
}

fn Phone.take_answer(edit self, answer: ToPeer<Note, Change>) {
  lost = match @peer.receive(edit @note, answer) {
    :ignored | :out_of_step => return
    :merged(report) => report.rejected_there
    :resynced(resync) =>
      resync.rejected_there + resync.unconfirmed + differ().apply(edit @note, resync.unsent)
  }

  for change in lost { Console.print("Please check this edit: {change}") }
  @save()
}

type Server { hub: Hub<Text, Note, Change>, note: Note }

fn Server.open() -> Server {
  if not io.exists("server.json") {
    return Server { hub: Hub.new(differ()), note: Note { title: "Plan" } }
  }

  save = json.decode<HubSave<Text, Note, Change>>(io.read("server.json"))
  (hub, note) = Hub.restore(differ(), save)
  Server { hub, note }
}

fn Server.answer(edit self, name: Str, request: ToHub<Change>) -> ToPeer<Note, Change>? {
  _ = @hub.receive(name, edit @note, request)
  answer = @hub.send(name, @note)
  io.save("server.json", json.encode(@hub.save(@note)))
  answer
}

// The first run prints "Plan: 0 at the hub, 1 here". Each later one delivers the last run's like.
fn main() {
  var server = Server.open(), ann = Phone.open()
  for _ in 0..3 {
    request = ann.request()
    ann.take_answer(server.answer("ann", request) else continue)
  }

  ann.like()  // She's offline now, and then closes her app.
  Console.print("{ann.note.title}: {server.note.likes} at the hub, {ann.note.likes} here")
}
```

**A current save** is one since which that end has received nothing, and the other end has received
no edits from it but those in flight in the save. For a hub, that goes peer by peer. Restoring one
causes no resync, even if both ends restart. Late messages aside, it takes at most two extra round
trips, whose messages are `:ignored`, and then edits, conflicts and reports go on as before.

**An older save** may cost a resync, and you needn't know which kind you have.
- A Peer's saved changes that the hub may have taken since come back as `unconfirmed`. Changes made
  after restoring arrive, or come back as `unsent`.
- A Hub goes back to its saved value. Edits that it acknowledged after the save are only in
  `replaced`, and any others arrive once or are handed back.

**Limits.**
- If the hub has no record of a Peer's saved session, all the unacknowledged changes in the save are
  `unconfirmed`, even if it's current. That's so if the peer hadn't joined yet or was removed, or
  the hub started afresh.
- An end's earlier run must have stopped before you restore it. Its late messages may still arrive.
- An app that goes back to a save must discard any later ones.
- If a peer goes back to a backup, and is saved and restored again before it reaches the hub, the
  changes in between may be `unconfirmed` too. That takes a backup from two or more restores ago, or
  one that holds offline changes from three or more launches.
- The rule behind that: until it hears from the hub, a Peer keeps apart the changes of its first two
  launches that made any. Those of later launches are joined into one net change, all of which is
  `unconfirmed` if the hub may have taken any of it. Changes since the latest restore are never joined.
  Joined changes that cancel out aren't listed, even if the hub took one of them before you went back.

**A bad save.** Restoring fails with `:contradiction` if the save contradicts itself, and with
`:wrong_checksum` if its shadows don't match the Differ's checksum, but see "Upgrading your app". You
can still read `save.working`. Nothing checks the rest of a save, so store it somewhere that detects
damage.

**Size and time.** A Peer's save holds the value twice, and its batch in flight. From a restore until
the hub answers, it holds the value three times, and up to three lists of edits, however often it's
launched.

A Hub's holds the value once, with the shadows as differences, and each peer's batch in flight. A
change is in those differences at most twice, however many peers lack it, or four times if its author
hasn't caught up since. A shadow is only kept whole if your diff can't reproduce it, as when the
checksum notices something that diff ignores. Saving a Hub takes a few diffs for each peer, so a busy
one should make many peers' messages, save once, and then let them all go out.

## Staying quiet
An app can ask `needs_to_send` on its timer. After a no it can skip `send`, and the save that goes
with it, though it may still send. Asking changes nothing. It costs at most one diff, and no copy or
checksum of the value.

The answer is yes:
- for a Peer that's joining, and for an end that was restored, until its session is resumed.
- for an end with a change that the other hasn't acknowledged. One that's undone before it's sent
  doesn't count.
- when the other end needs to hear from this one, as when its edits or its snapshot have just
  arrived, or the hub hasn't yet heard from a peer in a new session.

It's no for two ends that are level and have told each other so, and for a name that isn't among
`hub.peers()`. Once editing stops and messages get through, ends that only send on a yes fall silent.
Until then an end goes on saying yes, so only ask about those that you can reach. A quiet peer hears
of others' edits when the hub sends them, so the hub needs its own timer.

**One limit.** A hub can't wake a peer that it has no record of. So after a hub starts afresh or
otherwise forgets a peer, by `remove` or by going back to a save from before it joined, your app has
to get one round trip through unprompted. The easy way is to do that whenever a connection opens, and
to close a peer's connection when you remove it.

This loop needs the last example's `Phone` and `Server`:

```stet
fn Phone.tick(edit self) -> ToHub<Change>? {
  if @peer.needs_to_send(@note) { @request() } else { none }
}

// Saves once for all the messages, and not at all if there are none.
fn Server.tick(edit self, connected: [Str]) -> Map<Text, ToPeer<Note, Change>> {
  var messages = Map<Text, ToPeer<Note, Change>>()
  for name in connected {
    if @hub.needs_to_send(name, @note) { messages[name] = @hub.send(name, @note) else continue }
  }

  if not messages.is_empty() { io.save("server.json", json.encode(@hub.save(@note))) }
  messages
}

fn main() {
  var server = Server.open(), ann = Phone.open()

  // Ann's connection has opened, so both ends send without asking.
  greeting = ann.request()
  if server.answer("ann", greeting) is some(answer) { ann.take_answer(answer) }

  // Each end does its half on its own timer, with the network in between.
  var sent = 0
  for second in 0..100 {
    if second == 50 { ann.like() }
    if ann.tick() is some(request) {
      _ = server.hub.receive("ann", edit server.note, request)
      sent += 1
    }

    for _, message in server.tick(["ann"]) {
      ann.take_answer(message)
      sent += 1
    }
  }

  // The first run prints "1 at the hub, in 3 messages".
  Console.print("{server.note.likes} at the hub, in {sent} messages")
}
```

## Upgrading your app
**Raise your Differ's `revision` in each release that changes the type of your value or your edits.**
It starts at 0. To add a field to the examples' `Note`, these two lines are all that change:

```stet
data Note is Json { title: Text = "", likes: Size = 0, pinned: Bool = false }
fn differ() -> Differ<Note, Change> { Differ.new(diff, patch, revision: 1) }
```

Each end then restores its save as usual, and they can upgrade in any order. It costs each peer a
resync, and no edit is lost, doubled or newly `unconfirmed`. Your app has to apply `unsent`, as ever.
- Ends with different revisions don't sync. The peer refuses each snapshot, as `:out_of_step`, and keeps
  its changes. It goes on asking, so have it wait between tries. Drop any message that you can't read.
- The checksums in a save of an earlier revision can't be checked. A save of a later one is refused, so
  to take a change back, raise the revision again.
- If you don't raise it, a save is refused if the change shows in its checksums. If it doesn't show,
  ends that mean different things by a value may sync.

**To change what a field means,** also give its record a new version and an `upgrade`
(`stet doc HOW.migrate`). As a save is read, from JSON or bytes, your upgrades reach every value, edit
and peer's name in it. So upgrade your edits too: a price in an edit has to be in a record that gets a
new version. If a Peer's batch in flight no longer fits, restoring fails with `:contradiction`.

**If you keep a save inside a record of your own, that record has to say `is_saved = true`,** from the
start. Otherwise Stet writes no versions in it, and runs no upgrades. A list, a Map or a tuple needs
nothing.

**Saves from before this package wrote versions** are read as before if none of your records has a
version. If any has, reading one fails, since nothing says which version it holds. So take this
package a release before you give a record its first version.
- If you use `stet accept`, it notices that at your first version, and asks you to give up the old data
  with `:lost`. Only those saves are given up.
- If you know which types such a save holds, you can read it with no upgrades, as
  `type OldSave = distinct PeerSave<…>` with a line of its own. Write its `value` out, and that's a
  save with versions.

## Limits
- Stet can't read back JSON that's nested more than 100 levels deep. If a peer's edits can nest your value
  that deeply, have `patch` refuse them, or the hub's saves and snapshots will be unreadable.
- A relay may sort your JSON's keys. But one that respells numbers or strings, such as `1.0` as `1`, can
  keep a peer from joining, because the checksum may no longer match.
- Idle messages repeat the last batch's rejections, so they stay large after a large batch is rejected.
- A restored Peer can't talk to a hub from before this package had saves, and a peer from then can't resume
  its session with a restored Hub. So upgrade both ends before you restore either.

## What's proved
The proofs are about sample values, and don't cover your own diff and patch. They use the counters in
laws/, and "Merging and resyncing" uses the demo's shopping list too. Each point under the first three
headings is about one call, whatever the message or the save holds.

**Merging and resyncing**
- An update is merged exactly when it's for the current session, has news, and fits the shadow. There
  are two exceptions: the session is still being resumed after a restore, or the hub's batch of edits
  has crossed with the peer's, which goes first.
- A merged update's edits are tried on the working copy once, in order. An update that's ignored or
  out of step leaves the working copy alone.
- `applied` and `rejected_here` are exactly the edits that did and didn't fit, and the acknowledgment
  names exactly the second kind. `rejected_there` is exactly the edits that an acknowledgment names.
- If a resync's snapshot says that the peer's batch in flight arrived, only its rejected edits are
  handed back. If it says that it didn't, the batch is `unsent`, and if it can't say, `unconfirmed`.
  For a restored peer, that's only proved if the snapshot can say, and counts no batch that the peer
  has no record of sending.
- An end that reports `:out_of_step` asks for a resync in its next message, unless its session has been
  replaced or removed by then.

**Peers and saves**
- The hub owes no resync to a peer that has just joined or been removed, and no snapshot to one whose
  update has just arrived in its session.
- `peers()` lists each peer that `send` has a message for, once. A call for one peer leaves the others'
  sessions alone.
- No save makes restoring panic (laws/saves.stet). If it succeeds, the end has the save's working copy.
  At the same revision, it also has the save's versions and batches in flight, and its shadows match the
  saved checksums. That a good save is accepted is only tested.
- A save of a later revision is refused. After one of an earlier revision, a Peer keeps its shadow and its
  batch in flight, and waits for a snapshot. Each of a Hub's sessions is then a new one, which starts from
  the working copy. That it keeps the old ones' receipts is only tested.
- A snapshot carries the hub's revision in its checksum. A peer with another revision refuses it, if the
  two ends' checksums of the value are the same.
- A hub that's restored at the same revision neither merges nor sends a session's edits until that's
  resumed. An out-of-date request to resume leaves the session's id and shadows alone. Judging whether
  it's safe to resume is only tested.
- A Peer that has just been restored holds at most three lists of its earlier launches' changes.
- If a snapshot shows that the hub has forgotten a restored peer, the changes from its save are all
  `unconfirmed`, and only later ones are `unsent`. Finding the save's changes is only tested.

**Asking `needs_to_send`**
- An end says yes if it has a change that isn't acknowledged, or edits have just arrived. A peer also
  says yes while it's joining or resuming.
- A hub says no for a name that it doesn't list. After a no for one that it does, its message would have
  had no edits.
- A peer in a session that has just sent says yes only for its own changes. So does a hub that has just
  sent an update, if it has noted hearing from the peer in that session. Making that note is only
  tested, so nothing proves that a hub ever says no for a peer that it lists.
- An update with no edits doesn't turn a hub's no into a yes, unless it calls for a resync.

**Whole runs of a Peer and a Hub that share counters** (laws/resyncs.stet). Messages may be lost,
repeated or reordered, an update's checksum may be damaged, and requests to join from the peer's earlier
runs may turn up. The hub may forget the peer, by starting afresh or removing it. The peer's edits may
not fit, and its app applies `unsent` again.
- No edit is applied twice, the peer's are never echoed, and the hub has none that the peer was told
  didn't fit.
- From any point, four good round trips leave the copies the same, with every edit that wasn't
  reported as rejected or `unconfirmed`. In a good one, both ends send without asking, nobody edits,
  nothing is lost, and no late message arrives.
- Nothing is `unconfirmed` if the hub has never forgotten the peer.
- Lost, repeated and reordered messages alone cause no resync after the first.
- Whenever both ends say no to `needs_to_send`, the copies are the same, unless the hub has forgotten
  the peer and doesn't list it.

That proof follows one run of one peer, and restores no saves. Each batch is a single edit, the
hub's edits always fit, and other peers' edits are stood in for by the hub's own. A hub that
starts afresh keeps its working copy, and draws an id that it hasn't used.

**Also, for counters:**
- A run of a hub never merges the same message from a peer twice, whatever it's sent in between. Nor does a
  peer, as long as neither end is restored and the hub doesn't give two of its requests the same
  session.
- Between the two ends of one session whose edits all fit, the shadows never disagree, and two good
  round trips are enough. That's proved of the layer beneath Peer and Hub (laws/two_ends.stet).

## What's only tested
The rest is tested by examples, and by a hub and three peers on a random network with damaged
messages and restarts. There, each report is checked against what the other end did, and each edit
is followed until it arrives, is reported, is handed back or is overwritten by its author. That
covers passing edits between peers, a peer that restarts, and whole runs with longer batches or with
edits of the hub's that don't fit. `is_settled`, the default checksum and the message formats are
only tested too. test/readme.sh runs the examples above, and proves that no edit makes their diff
or patch panic. test/undo.sh and test/copies.sh check that the compiler refuses an app that copies a
Peer or a Hub.

Making a save, and all that "Saving" promises about whole runs, are only tested. A hub and two peers
are saved and restored at random, with and without a checksum, and runs with a restart are compared
with the same runs without one. The sizes of saves are only tested too, and so is `unsent` being the net
change across launches.

That your upgrades reach everything in a save is tested on generated saves. That ends lose and double
nothing as they upgrade is tested on random runs with two releases of an app.

That ends which only send on a yes do come level and fall silent is only tested, on those random
networks, with and without restores. slow/main.stet times asking.

Whether the shadows agree is checked at run time, by a 32-bit checksum. It covers the value, and not
the ids or the list of rejections, so carry messages over something that detects damage. Telling a
restarted end from its earlier run relies on 53 random bits, whose spread is tested.
