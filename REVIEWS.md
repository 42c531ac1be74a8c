# Reviews

## 2027-01-07, of b452bdb
One bug, in the size of a hub's save. Within README.md's limits, I found no way to lose, double or echo
an edit, or to leave quiet ends silent with different copies. The inputs below use the tests' Board.

### Bugs
**1. A hub's save can be as large as one copy of the value for each offline peer.**
- Input: the hub has 10,000 tallies, "tally 0" to "tally 9999", each 1. Two hundred peers join in turn,
  and each goes offline once both ends say no. After peer N leaves, the hub adds 1 to "tally N". After
  the 100th peer, and again after the 200th, it adds 5 to every tally. Then `json.encode(hub.save(…))`.
- Right answer: about 1.4 MB, growing little with the number of peers. The shadows differ from the
  value by two bulk changes and 200 single edits, and nothing is in flight. With only the second bulk
  change, the save is 0.83 MB. README.md says that a hub's save holds the value once, and the ticket
  for saves (54f7fb1) says that it "mustn't hold the value once for each" peer.
- What it did: 27.0 MB, for a value of 159 KB, which is 170 times its size. It's 13.4 MB with 100 peers
  and 53.0 MB with 400, and 15.8 MB as bytes. It restores correctly. But a hub is told to save before
  any message goes out, and never forgets a peer by itself, so it writes that much each time.
- Another input, with no bulk change: a title of 100,000 letters is replaced once, after 100 of 200
  peers have come and gone. Before peer N joins, the hub replaces its tallies with N % 5 new ones.
  There are only two titles, so the save should be well under 1 MB. It's 13.0 MB, for a value of 100 KB.

### For the owner to decide
I saw each of these. README.md or NOTES.md allows them, but they could hurt a user.
1. **Adding a field to the app's value spoils every save.** Give Board a new field, `pinned: Bool =
   false`. Old saves still decode, but both kinds fail to restore with `:wrong_checksum`, since the
   default checksum covers the new field. The app can read `save.working`, but isn't told which changes
   in it are unsent. README.md doesn't warn that an ordinary upgrade does this, and its `Phone.open`
   and `Server.open` don't handle the failure.
2. **A save that should have been discarded can leave quiet ends different, with no warning.** Save both
   ends. Ann adds a tea, syncs and saves again. Both go back to their first saves, and she adds a jam
   and syncs. She's restored from her second save. The session resumes, and then both ends say no for
   100 rounds, and `is_settled` is true. She has only the tea, and the hub only the jam. That breaks a
   stated limit, but the two shadows' checksums differ, and no resync follows.
3. **Restoring a save while its earlier run goes on can lose an edit,** as when a new phone is set up
   from an old one's backup. The new run adds a jam and syncs. The old one adds a tea and syncs. Its
   resync has nothing `unsent`, `unconfirmed` or rejected, and the tea is only in `replaced`. That
   breaks a stated limit too.
4. **`unsent` can undo an edit that never arrived.** Everyone has five teas. Ann adds one, her message
   is lost, and she takes it away again. The hub starts afresh with its value. She's given +1 as
   `unconfirmed` and -1 as `unsent`. She applies `unsent`, as the examples do, and everyone has four.
5. **A hub that sends on a timer keeps a quiet peer talking until its session's first edit.** With a
   value that nobody edits, 100 messages from the hub drew 50 from the peer.

### What I tried
- 600,000 random runs of my own, as an outside caller. Each had a hub and one to three peers that send
  only on a yes, on separate timers, and share a title, tallies and an ordered list. Messages were
  delayed, lost, damaged or tripled. Ends were restored from current and older saves, replaced and
  removed, with and without a checksum. All fell silent and level, with no tally doubled or lost. Apps
  that saved as README.md says had nothing `unconfirmed`, and no resync from a crash.
- Odd values in JSON messages and saves, with both ends restarting: NaN, -0.0, the largest integers,
  none as the whole value, odd text and names, unknown fields, and JSON nested 100,000 deep. All synced.
- Saving and restoring 100,000 peers took 0.6 s. A million edits in one batch, across a restart of
  both ends, took 4 s.
- Four slips at once in a scratch copy, to check what README.md calls proved. The hub took no note of
  hearing from a peer, each kind of restore refused every save, and any two versions counted as in
  step. Every claim was still proved, so README.md now says that those parts are only tested.

## 2027-01-07, of 828e835
A second look, at what the review above left out: other types of value, upgrades, long spells offline
and hostile peers. Two bugs, both in saves. Unless a value is named, the inputs use the demo's list.

### Bugs
**1. A save can be restored with wrong numbers, and no warning, after the app upgrades its value's type.**
- Input: the example of `stet doc HOW.migrate`. The value is a `Stock`, which says `is_saved = true`,
  and has tea at a `price` of 3 dollars. The hub has no peers yet, and is saved and read as in README.md,
  by `json.encode(hub.save(…))` and `json.decode<HubSave<…>>`. The next release keeps cents, so `Item`
  gets `version = 2` and an `upgrade` that multiplies by 100. It restores that save. `stet check` and
  `stet accept` pass for both releases, with no warning.
- Right answer: tea at 300 cents, or a failure. A restore must never change what the value means.
- What it did: the restore succeeded, with tea at 3 cents. The `upgrade` never ran. It's the same with
  a peer, if the app has its own checksum. With a peer and the default checksum, it fails with
  `:wrong_checksum`, but `save.working`, which README.md says can still be read, has 3 cents too.
- Stet's page says to mark the outermost saved type, which README.md's examples don't do. With the
  save inside such a record, `save.working` has 300, but with a peer and the default checksum the
  restore still fails.

**2. A Peer's save grows with every launch while it's offline, without limit.**
- Input: README.md's `Phone` and `Server`, with a title of 100,000 letters. Ann joins and goes offline.
  Then, 200 times, she opens the app (`Phone.open`), adds one letter to the title, and saves.
- Right answer: about 0.3 MB each time. README.md says that the save holds the value "three times from
  a restore until the hub answers", and NOTES.md that "nothing piles up while an end is offline".
  NOTES.md does say that each run's changes are kept apart, but not what that costs.
- What it did: 2.1 MB after 10 launches, 10.1 MB after 50 and 40.2 MB after 200, for a value of 100 KB.
  An app is told to save after each edit, so it writes that much each time. She then synced correctly,
  with one message of 0.2 MB, and her save shrank to 0.2 MB.

### For the owner to decide
I saw each of these. README.md or NOTES.md allows them, or is silent, but they could hurt a user.
1. **A change that was undone before it was sent can undo someone else's.** The list has 6 eggs. Ann
   saves, adds a tea, syncs, and is restored from that save. Offline, she crosses off the eggs, is saved
   and restored, and puts them back. Meanwhile Bo crosses them off and syncs. Her `unsent` has both
   edits. Only the second fits, so everyone has 6 eggs again. Without her second restart they stay off.
2. **One peer can leave a hub unable to restart, if the value holds a `json.Tree`.** With a patch that
   puts a tree at a path, a peer sends two edits that are each 60 levels deep, one inside the other.
   They're merged. Stet reads only 100 levels, so the hub's next save and its snapshots for other peers
   can't be decoded. README.md only asks that `patch` doesn't panic.
3. **A relay that rewrites JSON can keep every peer from joining,** though README.md says that one may
   sort keys. Each of these gave `:out_of_step` for 20 snapshots out of 20: a `json.RawJson` of
   `"caf\u00e9"` through Stet's own `Tree.sort`, a `json.Tree` whose `1.0` is rewritten as `1`, and an
   F64 whose `-0` is rewritten as `0`. NOTES.md names only the first. A save with that text in a
   `json.Unknown` fails with `:wrong_checksum` once it's sorted.
4. **A new Set field locks out older peers, even if they keep unknown fields.** The peer's value has
   `rest: json.Unknown`, and the hub's has gained `tags`. As a List of two items, the peer joins. As a
   Set of the same two, it never does, although the JSON is the same. With one item it joins.
5. **The same import at two peers makes idle messages large.** Ann and Bo each add the same 100,000
   items, and Bo's are rejected. Both are level and settled, but every later message to Bo lists those
   rejections again: 589 KB, against 108 bytes to Ann. A hundred idle rounds on a timer sent 59 MB.
6. **NOTES.md's order of upgrading can stall a peer.** It says to upgrade peers first. But a new Peer
   that's restored sends only messages that a hub from before saves (9adfca7) can't decode.
7. **A damaged count outlasts a restart of the hub.** One request to join had its count changed from 0
   to 8. The peer was still locked out after the hub was restored, until it was restarted itself.

### What I tried
- 22 kinds of value through a relay that sorts keys, with both ends restored from sorted JSON. They had
  renamed, skipped, flattened and versioned fields, Sets of bytes, Maps with odd keys, a Deque, a
  SortedMap, an IdMap and a BitSet. All synced with no needless resync, apart from the Unknown in 3.
- A value that contains itself, up to 127 levels deep, with saves as JSON and as bytes.
- 100,000 random runs, in bytes, of a hostile peer beside an honest one. It forged ids, tickets,
  versions and rejections, with the largest and smallest integers. Nothing panicked, the hub's save
  restored after every step, and the honest peer lost nothing and had no resync after its first.
- Today's ends against those of 57ec77a, with restores, and of 9adfca7, without. All came level.
- Repeated, crossed and late messages with a value of a million keys. Thousands took 0.1 s in all.
- README.md's last example in a new project, by `stet add` and `stet release`, which passed.
- Large types. The default checksum added up to 4 s to a build, and 19 s for one extreme type.
