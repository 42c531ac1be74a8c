# Notes

## Open questions
- **Who wins a conflict?** The spec only says that edits which no longer fit are reported. Here an
  edit that doesn't fit the other end's working copy is dropped there, and the next sync undoes it
  for its author. So Bo's unsent title beats the one that the hub has already accepted from Ann, and
  Ann gets no report. Letting the hub's edit win would need a way to set Bo's change aside.
- **Whose copy survives a full resync?** Here it's always the hub's. Two copies on their own are a
  hub and one peer.
- **Should shadows outlive the process?** The spec doesn't ask, so they can't be saved. An end that
  restarts is resynced, so an app that edits offline, saves and restarts gets those edits back only
  inside `replaced`, with `unsent` empty. Saving a Peer would let it carry on instead.
- **Should the hub hear of a conflict that a resync interrupts?** Its edit can be overwritten with no
  `rejected_there` (see below). To tell it, a request to join would have to carry the peer's receipt.
- **Should messages have a checksum of their own?** It's left to the transport. Without one, a damaged
  list of rejections gives a false report, and a request with a damaged count locks its peer out until
  the peer restarts or the hub forgets it.
- **Is it enough that late messages eventually stop?** Each one from an earlier session or run costs
  the peer a reply or a resync (see below), so one that's repeated in every round stalls it. Ignoring
  them would strand a live peer whose session was taken by another run under its name.
- **Should the hub hold back repeated snapshots?** A peer that asks 100 times while a large one is on
  its way can be sent it 100 times. The package has no clock, so pacing is left to the app.

## Rules that must always hold
1. No edit of mine is applied twice, however messages are lost, repeated, delayed or reordered.
2. No edit of mine vanishes silently. It reaches the other end, or is reported as not fitting, or is
   handed back to me by a resync.
3. My own edit is never echoed back to me.
4. Once everyone stops editing and messages get through, all the copies are the same.
5. If the shadows disagree, the message changes nothing and a full resync follows. A bad network
   alone never causes one.
6. A report names the very edits that it's about. What a resync calls `unsent` is safe to apply
   again, and nothing is `unconfirmed` unless the hub has restarted or removed the peer.
7. No edit of mine is applied twice or silently lost because my app copied its state. An app that
   copies a Peer, a Hub or anything that holds one doesn't compile.
8. With the default checksum, the order of a Map's keys alone never causes a resync or keeps a peer
   from joining.

## Other rules
- An end has one batch of edits in flight at a time. Later changes wait in the working copy until
  that batch is acknowledged, so nothing piles up while an end is offline.
- If the hub's edit doesn't fit a change that a peer hasn't sent yet, the peer's change wins. If the
  peer's edit reaches the hub first and doesn't fit, the hub's value wins.
- The hub isn't told that its edit didn't fit if a resync comes first. The snapshot then carries that
  edit, and the peer's own change is handed back as `unsent`.
- What a working copy held when its Peer was made isn't a local change. The first snapshot replaces
  it, and it's handed back only as `replaced`.
- The hub sends at most one snapshot for each request that it receives, and doesn't repeat it unasked.
- A snapshot whose checksum is wrong is refused, and asked for again.
- A late request to join, from before a peer restarted, costs that peer one more resync each time that
  it arrives. It's still told what became of its edits in flight.
- A late update from an earlier session takes the place of the hub's next message to that peer, as if
  that were lost. It never displaces a resync of the current session.
