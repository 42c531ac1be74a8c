// Differential synchronization: keeps freely edited copies of a value in step, over a network that
// may lose, repeat and reorder messages.

pub module

part src/messages
part src/peer
part src/peer_save
part src/inheritance
part src/resync
part src/hub
part src/session
part src/taken
part src/hub_save

import bytes { Bytes }
import clock
import format { Coded }
import json { Json }
import ./src/differ as differs { with_revision }
import ./src/link as links { Link, SavedLink, Side, is_count, max_count }
import ./src/packing { Packed, Packing }
import ./src/versions { working_name }

pub type Differ<T, Edit> = differs.Differ<T, Edit>
pub type BadDiff = links.BadDiff
pub type BadSave = links.BadSave
pub type Report<Edit> = links.Report<Edit>
pub type Receipt = links.Receipt
pub type Position = links.Position
pub type Positions = links.Positions
pub type Update<Edit> = links.Update<Edit>
pub type Version = links.Version
