# Reviews

## 2027-01-07, of b452bdb
One bug, in the size of a hub's save. Within README.md's limits, I found no way to lose, double or echo
an edit, or to leave quiet ends silent with different copies. The inputs below use the tests' Board.

### Bugs
**1. A hub's save can be as large as one copy of the value for each offline peer.**
- Input: the hub has 10,000 tallies, "tally 0" to "tally 9999", each 1. Two hundred peers join in turn,
  and each goes offline once both ends say no. After peer N leaves, the hub adds 1 to "tally N". After
  the 100th peer, and again after the 200th, it adds 5 to every tally. Then `json.encode(hub.save(…))`.
- Right answer: about 1.4 MB, growing little with the number of peers. The shadows differ from the
  value by two bulk changes and 200 single edits, and nothing is in flight. With only the second bulk
  change, the save is 0.83 MB. README.md says that a hub's save holds the value once, and the ticket
  for saves (54f7fb1) says that it "mustn't hold the value once for each" peer.
- What it did: 27.0 MB, for a value of 159 KB, which is 170 times its size. It's 13.4 MB with 100 peers
  and 53.0 MB with 400, and 15.8 MB as bytes. It restores correctly. But a hub is told to save before
  any message goes out, and never forgets a peer by itself, so it writes that much each time.
- Another input, with no bulk change: a title of 100,000 letters is replaced once, after 100 of 200
  peers have come and gone. Before peer N joins, the hub replaces its tallies with N % 5 new ones.
  There are only two titles, so the save should be well under 1 MB. It's 13.0 MB, for a value of 100 KB.

### For the owner to decide
I saw each of these. README.md or NOTES.md allows them, but they could hurt a user.
1. **Adding a field to the app's value spoils every save.** Give Board a new field, `pinned: Bool =
   false`. Old saves still decode, but both kinds fail to restore with `:wrong_checksum`, since the
   default checksum covers the new field. The app can read `save.working`, but isn't told which changes
   in it are unsent. README.md doesn't warn that an ordinary upgrade does this, and its `Phone.open`
   and `Server.open` don't handle the failure.
2. **A save that should have been discarded can leave quiet ends different, with no warning.** Save both
   ends. Ann adds a tea, syncs and saves again. Both go back to their first saves, and she adds a jam
   and syncs. She's restored from her second save. The session resumes, and then both ends say no for
   100 rounds, and `is_settled` is true. She has only the tea, and the hub only the jam. That breaks a
   stated limit, but the two shadows' checksums differ, and no resync follows.
3. **Restoring a save while its earlier run goes on can lose an edit,** as when a new phone is set up
   from an old one's backup. The new run adds a jam and syncs. The old one adds a tea and syncs. Its
   resync has nothing `unsent`, `unconfirmed` or rejected, and the tea is only in `replaced`. That
   breaks a stated limit too.
4. **`unsent` can undo an edit that never arrived.** Everyone has five teas. Ann adds one, her message
   is lost, and she takes it away again. The hub starts afresh with its value. She's given +1 as
   `unconfirmed` and -1 as `unsent`. She applies `unsent`, as the examples do, and everyone has four.
5. **A hub that sends on a timer keeps a quiet peer talking until its session's first edit.** With a
   value that nobody edits, 100 messages from the hub drew 50 from the peer.

### What I tried
- 600,000 random runs of my own, as an outside caller. Each had a hub and one to three peers that send
  only on a yes, on separate timers, and share a title, tallies and an ordered list. Messages were
  delayed, lost, damaged or tripled. Ends were restored from current and older saves, replaced and
  removed, with and without a checksum. All fell silent and level, with no tally doubled or lost. Apps
  that saved as README.md says had nothing `unconfirmed`, and no resync from a crash.
- Odd values in JSON messages and saves, with both ends restarting: NaN, -0.0, the largest integers,
  none as the whole value, odd text and names, unknown fields, and JSON nested 100,000 deep. All synced.
- Saving and restoring 100,000 peers took 0.6 s. A million edits in one batch, across a restart of
  both ends, took 4 s.
- Four slips at once in a scratch copy, to check what README.md calls proved. The hub took no note of
  hearing from a peer, each kind of restore refused every save, and any two versions counted as in
  step. Every claim was still proved, so README.md now says that those parts are only tested.
