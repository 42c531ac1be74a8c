# Notes

## Open questions
- **Should the default checksum ignore a Set's order too?** The owner only named Maps. Here it does,
  since a patch that fills a Set from a Map's keys would otherwise break rule 8. So an app whose Set
  order matters needs its own checksum.

## Rules that must always hold
1. No edit of mine is applied twice, however messages are lost, repeated, delayed or reordered.
2. No edit of mine vanishes silently. It reaches the other end, or is reported as not fitting, or is
   handed back to me by a resync.
3. My own edit is never echoed back to me.
4. Once everyone stops editing and messages get through, all the copies are the same.
5. If the shadows disagree, the message changes nothing and a full resync follows. A bad network
   alone never causes one.
6. A report names the very edits that it's about. What a resync calls `unsent` is safe to apply
   again, and nothing is `unconfirmed` unless the hub has restarted or removed the peer.
7. No edit of mine is applied twice or silently lost because my app copied its state. An app that
   copies a Peer, a Hub or anything that holds one doesn't compile.
8. With the default checksum, the order of a Map's keys alone never causes a resync or keeps a peer
   from joining.

## Other rules
- An end has one batch of edits in flight at a time. Later changes wait in the working copy until
  that batch is acknowledged, so nothing piles up while an end is offline.
- If the hub's edit doesn't fit a change that a peer hasn't sent yet, the peer's change wins. If the
  peer's edit reaches the hub first and doesn't fit, the hub's value wins.
- So Bo's unsent title beats the one that the hub has already accepted from Ann, and Ann gets no report.
- The hub isn't told that its edit didn't fit if a resync comes first. The snapshot then carries that
  edit, and the peer's own change is handed back as `unsent`.
- The hub's copy survives a resync. Two copies on their own are a hub and one peer.
- A Peer or a Hub can't be saved, so an end that restarts is resynced. Saving them is wanted, and is
  left for a later ticket.
- What a working copy held when its Peer was made isn't a local change. The first snapshot replaces
  it, and it's handed back only as `replaced`.
- The hub sends at most one snapshot for each request that it receives, and doesn't repeat it unasked.
  Pacing is the app's job, so each repeated request can be sent the whole value.
- Detecting damaged messages is the transport's job. A damaged list of rejections gives a false
  report, and a request with a damaged count locks its peer out until the peer restarts or the hub
  forgets it.
- The default checksum ignores spaces in a `json.RawJson` or a `json.Unknown`, but not how its strings
  and numbers are spelled.
- A snapshot whose checksum is wrong is refused, and asked for again.
- A late request to join, from before a peer restarted, costs that peer one more resync each time that
  it arrives. It's still told what became of its edits in flight.
- A late update from an earlier session takes the place of the hub's next message to that peer, as if
  that were lost. It never displaces a resync of the current session.
- It's enough that late messages eventually stop. One that's repeated in every round stalls its peer.
