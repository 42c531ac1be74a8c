# Syncing in detail
This page builds on the example in [README.md](../README.md).

## Undo
Keep undo history of the working copy alone. Putting an earlier one back is an edit like any other,
so it also undoes what has arrived from others since. A Peer or a Hub can't be copied, and nor can
anything that holds one, since an old copy would repeat or lose edits. You can move them, borrow
them, and keep them in records and maps. To outlast a restart, they can be [saved](saving.md).

## Conflicts
An edit that no longer fits the other end's working copy is reported to both ends, as
`rejected_here` and `rejected_there`. The next sync undoes it for its author. The two ends are
always the hub and one peer, so a peer whose edit the hub has accepted isn't told if it then loses
to another peer's. It just receives the edit that replaces it.

## Resyncs
When a peer first joins, the shadows disagree, or either end restarts without a current save, the
peer's working copy may be replaced with the hub's. `:resynced` hands back what that took away:
- `unsent` has the changes that the hub doesn't have, so applying them again can't apply them twice.
  They're one net change, however often the peer restarted in between. They came after any rejected
  or `unconfirmed` edits, and may build on those or undo them.
- `unconfirmed` has the edits that were in flight to a hub which has since started afresh or removed
  the peer, and a save's changes whose fate isn't known. The hub may or may not have applied them.
- `replaced` is the old working copy.

## What can still be lost
These edits are only in `replaced`:
- Changes that a working copy already held when `Peer.new` made its Peer. That includes offline
  changes from before a restart, if your app kept just the working copy and not a save.
- Edits that a hub acknowledged and then lost, so a hub should save before a message goes out.

## Endless resyncs
Both ends need the same patch, checksum and revision, or they'll keep resyncing.

## Checksums and the order of keys
`Differ.new` uses a checksum of the value's JSON. If your value has no JSON or contains itself,
supply your own, as `Differ { diff, patch, checksum }`.

The default checksum ignores the order of a Map or a Set at any depth, so a relay or a database may
sort your JSON's keys. It still notices the order of a list. An app whose Map or Set order matters
needs its own checksum, and a transport that leaves that order alone. It matters, for example, if
your patch fills a list by looping over a Map. If you write a type's JSON by hand, any lists in it
are taken to be in order.

## Slow links
Pacing is up to your app. On a slow link, wait for an answer or a timeout before you send again,
since the hub can answer each request to join with the whole value. For a value of 100,000 keys, 30
requests drew 68 MB of snapshots.

## Cost
Each `send` makes at most one diff. Each batch of edits costs each end one copy and one checksum of
the value. An end keeps one copy for each session, or two while a batch is in flight. slow/main.stet
times a round trip with one edit to a Map of 100,000 keys.
