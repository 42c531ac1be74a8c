# Notes

## Open questions
- Is it enough that an app's own record around a save has to say `is_saved = true`? Without that, Stet
  writes no versions, and an upgrade is silently skipped. A save can only notice that by code that makes
  `stet check` stop the app after every change to its types, so for now README.md just gives the rule.
- Is it all right that changes which cancel out among a Peer's joined launches aren't reported? Say that a
  backup's third offline launch added a tea, which later reached the hub. Ann goes back to that backup,
  takes the tea away and restarts. The hub keeps it, and only `replaced` shows that she took it away.
  That bends rule 10, but a save that could tell would have to grow with the launches.

## Rules that must always hold
1. No edit of mine is applied twice, however messages are lost, repeated, delayed or reordered.
2. No edit of mine vanishes silently. It reaches the other end, or is reported as not fitting, or is
   handed back to me by a resync.
3. My own edit is never echoed back to me.
4. Once everyone stops editing and messages get through, all the copies are the same.
5. If the shadows disagree, the message changes nothing and a full resync follows. A bad network
   alone never causes one.
6. A report names the very edits that it's about. What a resync calls `unsent` is safe to apply
   again. Nothing is `unconfirmed` unless the hub has started afresh or removed the peer, an end has
   gone back to an older save, or the peer was saved before it joined.
7. No edit of mine is applied twice or silently lost because my app copied its state. An app that
   copies a Peer, a Hub or anything that holds one doesn't compile.
8. With the default checksum, the order of a Map's keys or a Set's items alone never causes a resync
   or keeps a peer from joining.

Rules 9 to 13 hold if an end's earlier run has stopped, and an app that goes back to a save discards any
later ones.

9. Whichever save I restore and however often, no edit is applied twice, and `unsent` is safe to apply
   again.
10. No edit that's in my save, or made after restoring it, is silently lost, unless the hub acknowledged
    it and then went back to an earlier state.
11. No restore locks anyone out: once editing stops and messages get through, all the copies are the
    same.
12. Restoring a current save causes no resync and no sending of the whole value, even if both ends
    restart. Late messages aside, it costs at most two extra round trips, and edits, conflicts and
    reports go as if there had been no restart.
13. Saving changes nothing. Restoring a save that contradicts itself, or whose shadows don't match the
    checksum at the same revision, fails with an error and never panics.

These are about asking an end whether it needs to send.

14. Asking changes nothing. It costs at most one diff, and no copy or checksum of the value. An app
    that never asks behaves as before, at the same speed.
15. Ends that send only on a yes never keep each other talking. Once editing stops and messages get
    through, they fall silent.
16. Rules 1 to 13 hold for those ends too, so they're never silent with different copies. If the hub
    has forgotten a peer, that takes one round trip that the app gets through unprompted.

These are about upgrades, and the size of a save. Rule 12 doesn't cover an upgrade, and ends only come
level or fall silent once they have the same revision.

17. Upgrading my app never silently changes what a saved value means, and never loses or doubles a saved
    edit, within the limits that README.md gives.
18. A save doesn't grow with the number of launches, or hold a large change once for each offline peer.

## Other rules
- An end has one batch of edits in flight at a time. Later changes wait in the working copy until
  that batch is acknowledged, so nothing piles up while an end is offline.
- If the hub's edit doesn't fit a change that a peer hasn't sent yet, the peer's change wins. If the
  peer's edit reaches the hub first and doesn't fit, the hub's value wins.
- So Bo's unsent title beats the one that the hub has already accepted from Ann, and Ann gets no report.
- The hub isn't told that its edit didn't fit if a resync comes first. The snapshot then carries that
  edit, and the peer's own change is handed back as `unsent`.
- The hub's copy survives a resync. Two copies on their own are a hub and one peer.
- A peer from before saves were added can't resume a session, so upgrade peers before a hub is restored.
  It can still read a newer hub's snapshots as JSON, but not always as bytes.
- A release of this package from before saves had versions can't read a newer save.
- The messages that resume a session after a restore are `:ignored`, so apps have no new outcome to
  handle. A Peer isn't settled until its session has been resumed.
- A Peer that was saved while it waited for a snapshot asks for a new one. It ignores any that were sent
  to its earlier run, which may have used them.
- Until a restored Peer hears from the hub, it keeps its first two runs' changes apart from the rest. So
  `unconfirmed` may list an edit from one run, and then one that undoes it from the next.
- A backup from two or more restores ago can leave later offline changes `unconfirmed`, since the hub
  keeps only the latest run of each peer. The owner accepts that.
- A hub's save holds a batch once for each peer that it's in flight to. The owner accepts that too.
- A hub's save from before it noted when each peer left keeps the order of its shadows. So if it was too
  large, later saves only shrink as those peers come back or are removed, or the revision is raised.
- A Peer's saved batch is `unconfirmed` if the hub has merged anything after it, since the hub no longer
  knows which of its edits fitted.
- What a working copy held when its Peer was made isn't a local change. The first snapshot replaces
  it, and it's handed back only as `replaced`.
- The hub sends at most one snapshot for each request that it receives, and doesn't repeat it unasked.
  Pacing is the app's job, so each repeated request can be sent the whole value.
- Detecting damaged messages is the transport's job. A damaged list of rejections gives a false
  report, and a request with a damaged count locks its peer out until the peer restarts or the hub
  forgets it.
- The default checksum ignores spaces in a `json.RawJson` or a `json.Unknown`, but not how its strings
  and numbers are spelled.
- A snapshot whose checksum is wrong is refused, and asked for again.
- A late request to join, from before a peer started afresh or went back to an older save, costs
  that peer one more resync each time that it arrives. It's still told what became of its edits in flight.
- A late update from an earlier session, or a late request to resume, takes the place of the hub's next
  message to that peer, as if that were lost. It never displaces a resync of the current session.
- It's enough that late messages eventually stop. One that's repeated in every round stalls its peer.
- An end needs to send each time that edits arrive, even as a repeat, since its acknowledgment may have
  been lost. An acknowledgment needs no answer.
- A restored end needs to send until its session is resumed, even if nothing has changed, since it
  can't know that its save is current. So a restored hub wakes each of its peers.
- A hub needs to send to a peer that has joined until it hears from it in the new session, since a late
  request may have started that session. So a Peer acknowledges its snapshot.
- A Peer needs to send after any message that isn't for its session, which may cost one needless message
  for each late one. Until its session's first edits, it also answers a hub that sends twice in a row,
  since that's all that tells it that its acknowledgment of the snapshot was lost.
