// Works out what a resync hands back to the app.

part of shadowsync

// What a full resync took out of the working copy.
pub data Resync<T: Owned + Copy, Edit: Owned + Copy> {
  // Edits that no longer fit the hub's working copy, and hadn't been reported yet.
  rejected_there: List<Edit>,
  // Edits that were sent to a hub which has since forgotten this peer, or that were in a save and
  // may have been sent since. They may or may not be in the hub's value, so applying them again
  // could apply them twice. They came before `unsent`.
  unconfirmed: List<Edit>,
  // Local changes that the hub hasn't applied, and never will. It's safe to apply them again.
  unsent: List<Edit>,
  // The working copy as it was.
  replaced: T,
}

// The peer's changes that the hub isn't known to have when a session is over.
internal data Leftovers<Edit: Owned + Copy> {
  rejected: List<Edit> = [],
  unconfirmed: List<Edit> = [],
  unsent: List<Edit>,
}

spec fn Resync.leftovers(self) -> Leftovers<Edit> {
  Leftovers { rejected: @rejected_there, unconfirmed: @unconfirmed, unsent: @unsent }
}

// The hub's receipt says what became of every change, unless the peer has been restored and the hub
// may have merged more than the save knows of.
fn Peer.leftovers(self, working: T, snapshot: Snapshot<T>) -> Leftovers<Edit> {
  receipt = snapshot.receipt_for(@joined)
  is_accounted_for = receipt is some(last) and @link.accounts_for(last)
  if @inherited is some(inherited) and not is_accounted_for {
    sort_out_by_run(
      @link,
      @differ,
      working,
      inherited,
      run => snapshot.may_have_merged(run, @joined),
    )
  } else {
    sort_out_by_receipt(@link, @differ, working, receipt)
  }
}

// Sorts out the peer's changes, given the hub's last receipt for the session, if there is one.
internal fn sort_out_by_receipt<T: Owned + Copy, Edit: Owned + Copy>(
  link: Link<T, Edit>,
  differ: Differ<T, Edit>,
  working: T,
  last_receipt: Receipt?,
) -> Leftovers<Edit> {
  claim result.is_sorted_out(link, differ, working, last_receipt)

  batch = link.in_flight else return Leftovers { unsent: link.unsent(differ, working) }
  match last_receipt {
    none => Leftovers { unconfirmed: batch.edits, unsent: link.unsent(differ, working) }
    some(receipt) if receipt.version > link.version => Leftovers {
      rejected: links.edits_at(batch.edits, receipt.rejected),
      unsent: link.unsent(differ, working),
    }
    // The batch never arrived, so its changes count as unsent too.
    some(_) => Leftovers { unsent: differ.diff(link.agreed.value, working) }
  }
}

// Whether the batch in flight is handed back according to its fate. If the hub merged it, only the
// edits that didn't fit are. If it didn't, they're all unsent. Without a receipt, nobody knows.
spec fn Leftovers.is_sorted_out<Edit: Owned + Copy, T: Owned + Copy>(
  self,
  link: Link<T, Edit>,
  differ: Differ<T, Edit>,
  working: T,
  last_receipt: Receipt?,
) -> Bool {
  receipt = last_receipt
    else return @rejected.is_empty()
      and identical(@unconfirmed, link.edits_in_flight())
      and identical(@unsent, differ.diff(link.latest_shadow().value, working))

  @unconfirmed.is_empty()
    and if receipt.version > link.version {
      identical(@rejected, links.picked(link.edits_in_flight(), receipt.rejected))
        and identical(@unsent, differ.diff(link.latest_shadow().value, working))
    } else {
      @rejected.is_empty() and identical(@unsent, differ.diff(link.agreed.value, working))
    }
}

// Sorts out a restored peer's changes. They're in doubt up to the last run whose changes the hub
// may have merged, and unsent after that.
fn sort_out_by_run<T: Owned + Copy, Edit: Owned + Copy>(
  link: Link<T, Edit>,
  differ: Differ<T, Edit>,
  working: T,
  inherited: Inheritance<T, Edit>,
  may_have_merged: fn(Run) -> Bool,
) -> Leftovers<Edit> {
  last_in_doubt = inherited.changes.find_last_where(changes => may_have_merged(changes.run))
  doubtful = if last_in_doubt is some(last) { last + 1 } else { 0 }
  Leftovers {
    unconfirmed: (link.in_flight?.edits else []) + edits_in(inherited.changes[..doubtful]),
    unsent: differ.diff(inherited.value_after(doubtful, differ, link), working),
  }
}
