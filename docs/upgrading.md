# Upgrading your app
**Raise your Differ's `revision` in each release that changes the type of your value or your
edits.** It starts at 0, and `Differ.new` and `Differ { … }` both take it. To add a field to the
`Note` in [Saving](saving.md), you only change these two lines:

```stet
data Note is Json { title: Text = "", likes: Size = 0, pinned: Bool = false }
fn differ() -> Differ<Note, Change> { Differ.new(diff, patch, revision: 1) }
```

Each end then restores its save as usual, and they can upgrade in any order. It costs each peer a
resync, and no edit is lost, doubled or newly `unconfirmed`. Your app has to apply `unsent`, as
ever.
- Ends with different revisions don't sync. The peer refuses each snapshot, as `:out_of_step`, and
  keeps its changes. It goes on asking, so have it wait between tries. Drop any message that you
  can't read.
- The checksums in a save of an earlier revision can't be checked. A save of a later one is refused,
  so to take a change back, raise the revision again.
- If you don't raise it, a save is refused if the change shows in its checksums. If it doesn't show,
  ends that mean different things by a value may sync.

**To change what a field means,** also give its record a new version and an `upgrade`
(`stet doc HOW.migrate`). As a save is read, from JSON or bytes, your upgrades reach every value,
edit and peer's name in it. So upgrade your edits too: a price in an edit has to be in a record that
gets a new version. If a Peer's batch in flight no longer fits, restoring fails with
`:contradiction`.

**If you keep a save inside a record of your own, that record has to say `is_saved = true`,** from
the start. Otherwise Stet writes no versions in it, and runs no upgrades. A list, a Map or a tuple
needs nothing.

**Saves from before this package wrote versions** are read as before if none of your records has a
version. If any has, reading one fails, since nothing says which version it holds. So take this
package a release before you give a record its first version.
- If you use `stet accept`, it notices that at your first version, and asks you to give up the old
  data with `:lost`. Only those saves are given up.
- If you know which types such a save holds, you can read it with no upgrades, as
  `type OldSave = distinct PeerSave<…>` with a line of its own. Write its `value` out, and that's a
  save with versions.
