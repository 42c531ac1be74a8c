# Notes

## Open questions
- **Who wins a conflict?** The spec only says that edits which no longer fit are reported. Here an
  edit that doesn't fit the other end's working copy is dropped there, and the next sync undoes it
  for its author.
- **Whose copy survives a full resync?** Here it's always the hub's. Two copies on their own are a
  hub and one peer.
- **Should shadows outlive the process?** The spec doesn't ask, so they can't be saved. An end that
  restarts is resynced.

## Rules that must always hold
1. No edit of mine is applied twice, however messages are lost, repeated, delayed or reordered.
2. No edit of mine vanishes silently. It reaches the other end, or is reported as not fitting, or is
   handed back to me by a resync.
3. My own edit is never echoed back to me.
4. Once everyone stops editing and messages get through, all the copies are the same.
5. If the shadows disagree, the message changes nothing and a full resync follows. A bad network
   alone never causes one.
