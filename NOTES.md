# Notes

## Open questions
- **Who wins a conflict?** The spec only says that edits which no longer fit are reported. Here an
  edit that doesn't fit the other end's working copy is dropped there, and the next sync undoes it
  for its author.
- **Whose copy survives a full resync?** Here it's always the hub's. Two copies on their own are a
  hub and one peer.
- **Should shadows outlive the process?** The spec doesn't ask, so they can't be saved. An end that
  restarts is resynced.

## Rules that must always hold
1. No edit of mine is applied twice, however messages are lost, repeated, delayed or reordered.
2. No edit of mine vanishes silently. It reaches the other end, or is reported as not fitting, or is
   handed back to me by a resync.
3. My own edit is never echoed back to me.
4. Once everyone stops editing and messages get through, all the copies are the same.
5. If the shadows disagree, the message changes nothing and a full resync follows. A bad network
   alone never causes one.
6. A report names the very edits that it's about. What a resync calls `unsent` is safe to apply
   again, and nothing is `unconfirmed` unless the hub has restarted or removed the peer.

## Other rules
- An end has one batch of edits in flight at a time. Later changes wait in the working copy until
  that batch is acknowledged, so nothing piles up while an end is offline.
- If the hub's edit doesn't fit a change that a peer hasn't sent yet, the peer's change wins. If the
  peer's edit reaches the hub first and doesn't fit, the hub's value wins.
- The hub isn't told that its edit didn't fit if a resync comes first. The snapshot then carries that
  edit, and the peer's own change is handed back as `unsent`.
- What a working copy held when its Peer was made isn't a local change. The first snapshot replaces
  it, and it's handed back only as `replaced`.
- The hub sends one snapshot for each request that it receives, and doesn't repeat it unasked.
- A snapshot whose checksum is wrong is refused, and asked for again.
- A late request to join, from before a peer restarted, costs that peer one more resync. It's still
  told what became of its edits in flight.
