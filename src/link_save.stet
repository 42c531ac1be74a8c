// Saves a Link as plain data, and restores it.

part of link

// A link without its shadows. Its owner keeps the first, and the batch in flight makes the second.
pub data SavedLink<Edit: Owned + Copy> {
  version: Version,
  checksum: u32,
  is_last_batch_own: Bool,
  rejected: Positions,
  in_flight: SavedBatch<Edit>?,
}

pub data SavedBatch<Edit: Owned + Copy> { edits: List<Edit>, checksum: u32 }

// Why a save can't be restored. A wrong checksum means that the save is damaged, or was made with
// another Differ, whose revision wasn't an earlier one.
pub type BadSave = contradiction | wrong_checksum

BadSave is Shown {
  fn text(self) -> Text {
    match self {
      :contradiction => "the save contradicts itself"
      :wrong_checksum => "the save's shadows don't match the Differ's checksum"
    }
  }
}

pub fn Link.save(self) -> SavedLink<Edit> {
  SavedLink {
    version: @version,
    checksum: @agreed.checksum,
    is_last_batch_own: @is_last_batch_own,
    rejected: @rejected,
    in_flight: @in_flight.map(batch => SavedBatch {
      edits: batch.edits,
      checksum: batch.shadow.checksum,
    }),
  }
}

// `value` is the shadow at the saved version.
pub fn Link.restore(
  side: Side,
  differ: Differ<T, Edit>,
  take value: T,
  saved: SavedLink<Edit>,
) -> Link<T, Edit> fails BadSave {
  claim succeeds == (saved.is_possible() and saved.fits(differ, old value))
  claim if succeeds {
    identical(result.save(), saved)
      and identical(result.agreed.value, old value)
      and result.side == side
  }

  claim if succeeds {
    identical(result.latest_shadow().value, differ.after(old value, result.edits_in_flight()))
  }

  if not saved.is_possible() { fail :contradiction }
  if differ.checksum(value) != saved.checksum { fail :wrong_checksum }
  link = saved.rebuild(side, differ, Shadow { value, checksum: saved.checksum })
  if link.in_flight?.shadow.checksum != saved.in_flight?.checksum { fail :wrong_checksum }
  link
}

// The same for a save of an earlier revision, whose checksums are out of date.
pub fn Link.restore_upgraded(
  side: Side,
  differ: Differ<T, Edit>,
  take value: T,
  saved: SavedLink<Edit>,
) -> Link<T, Edit> fails BadSave {
  if not saved.is_possible() { fail :contradiction }
  checksum = differ.checksum(value)
  saved.rebuild(side, differ, Shadow { value, checksum })
}

fn SavedLink.rebuild<Edit: Owned + Copy, T: Owned + Copy>(
  self,
  side: Side,
  differ: Differ<T, Edit>,
  take agreed: Shadow<T>,
) -> Link<T, Edit> fails BadSave {
  var in_flight: Batch<T, Edit>? = none
  if @in_flight is some(batch) {
    shadow = patched(differ, agreed.value, batch.edits) else fail :contradiction
    in_flight = Batch { edits: batch.edits, shadow }
  }

  Link {
    side,
    version: @version,
    agreed,
    is_last_batch_own: @is_last_batch_own,
    rejected: @rejected,
    in_flight,
  }
}

// Whether the batch applies to this shadow, and both checksums are right.
pub spec fn SavedLink.fits<Edit: Owned + Copy, T: Owned + Copy>(
  self,
  differ: Differ<T, Edit>,
  value: T,
) -> Bool {
  @checksum == differ.checksum(value)
    and if @in_flight is some(batch) {
      differ.all_fit(value, batch.edits)
        and batch.checksum == differ.checksum(differ.after(value, batch.edits))
    }
}

pub spec fn SavedLink.edits_in_flight(self) -> [Edit] {
  if @in_flight is some(batch) { batch.edits } else { [] }
}

pub fn SavedLink.is_possible(self) -> Bool {
  @has_possible_receipt() and not (@in_flight is some(batch) and batch.edits.is_empty())
}

pub fn SavedLink.has_possible_receipt(self) -> Bool {
  has_merged = @version > 0 and not @is_last_batch_own
  is_count(@version)
    and (@version > 0 or not @is_last_batch_own)
    and (has_merged or @rejected.is_empty())
}

pub fn SavedLink.receipt(self) -> Receipt { Receipt { version: @version, rejected: @rejected } }

// No end lives long enough to count past this, and it leaves room to go on counting without
// overflow. So a save with a larger count is refused.
pub const max_count = 1 << 56

pub fn is_count(number: Int) -> Bool { 0 <= number <= max_count }
