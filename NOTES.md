# Notes

## Rules that must always hold
A run of an end lasts from when it's made or restored until it stops. These rules take it that an
end's earlier run has stopped before it's restored, and that an app which goes back to a save
discards any later ones. They hold within the limits that README.md and its pages in docs/ give,
whether ends send on a timer or only on a yes.

1. No edit of mine is applied twice. That's so however messages are lost, repeated, delayed or
   reordered, whichever save I restore and however often, and when I upgrade my app. What a resync
   calls `unsent` is safe to apply again. An app that copies a Peer, a Hub or anything that holds
   one doesn't compile.
2. No edit of mine is silently lost, even if I restore a save that holds it, or upgrade my app. It
   reaches the other end, or is reported as not fitting, or is handed back to me by a resync. There
   are two exceptions, which only show in `replaced`:
   - The hub acknowledged the edit, and then went back to an earlier state.
   - Changes cancel out among a Peer's joined runs. They may go unreported, even if the hub took one
     of them before the peer went back to a backup.
3. My own edit is never echoed back to me.
4. Once everyone stops editing and messages get through, all the copies at one revision are the
   same. No restore locks anyone out.
5. If the shadows disagree, the message changes nothing and a full resync follows. A bad network
   alone never causes one. With the default checksum, the order of a Map's keys or a Set's items
   alone never causes one either, or keeps a peer from joining.
6. A report names the very edits that it's about. Nothing is `unconfirmed` unless the hub has
   started afresh or removed the peer, an end has gone back to an older save, or the peer was saved
   before it joined.
7. Restoring a current save at the same revision causes no resync and no sending of the whole value,
   even if both ends restart. Late messages aside, it costs at most two extra round trips, and
   edits, conflicts and reports go as if there had been no restart.
8. Saving changes nothing. Restoring a save that contradicts itself, or whose shadows don't match
   the checksum at the same revision, fails with an error and never panics.
9. Upgrading my app never silently changes what a saved value means.
10. A save doesn't grow with the number of runs, or hold a large change once for each offline peer.
11. Asking an end whether it needs to send changes nothing. It costs at most one diff, and no copy
    or checksum of the value.
12. Ends at one revision that send only on a yes fall silent once editing stops and messages get
    through, and are never silent with different copies. If the hub has forgotten a peer, that takes
    one round trip that the app gets through unprompted.

## Other rules

### Edits and conflicts
- An end has one batch of edits in flight at a time. Later changes wait in the working copy until
  that batch is acknowledged, so nothing piles up while an end is offline.
- If the hub's edit doesn't fit a change that a peer hasn't sent yet, the peer's change wins. If the
  peer's edit reaches the hub first and doesn't fit, the hub's value wins.
- The hub isn't told that its edit didn't fit if a resync comes first. The snapshot then carries
  that edit, and the peer's own change is handed back as `unsent`.

### Late and damaged messages
- The hub sends at most one snapshot for each request that it receives, and doesn't repeat it
  unasked.
- A snapshot whose checksum is wrong is refused, and asked for again.
- A damaged list of rejections gives a false report. A request with a damaged count locks its peer
  out until the peer restarts or the hub forgets it.
- The default checksum ignores spaces in a `json.RawJson` or a `json.Unknown`.
- A late request to join, from before a peer started afresh or went back to an older save, costs
  that peer one more resync each time that it arrives. It's still told what became of its edits in
  flight.
- A late update from an earlier session, or a late request to resume, takes the place of the hub's
  next message to that peer, as if that were lost. It never displaces a resync of the current
  session.
- It's enough that late messages eventually stop. One that's repeated in every round stalls its
  peer.

### Saves
- A restored Peer isn't settled until its session has been resumed.
- A Peer that was saved while it waited for a snapshot asks for a new one. It ignores any that were
  sent to its earlier run, which may have used them.
- A Peer's saved batch is `unconfirmed` if the hub has merged anything after it, since the hub no
  longer knows which of its edits fitted.
- `unconfirmed` may list an edit from one run, and then one that undoes it from the next.

### Staying quiet
- An end needs to send each time that edits arrive, even as a repeat, since its acknowledgment may
  have been lost. An acknowledgment needs no answer.
- A Peer needs to send after any message that isn't for its session, which may cost one needless
  message for each late one. Until its session's first edits, it also answers a hub that sends twice
  in a row, since that's all that tells it that its acknowledgment of the snapshot was lost.

### Earlier releases of this package
- A peer from before saves were added can read a newer hub's snapshots as JSON, but not always as
  bytes.
- A release from before saves had versions can't read a newer save.
- A hub's save from before it noted when each peer left keeps the order of its shadows. So if it was
  too large, later saves only shrink as those peers come back or are removed, or the revision is
  raised.
