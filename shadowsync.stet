// Differential synchronization: keeps freely edited copies of a value in step, over a network that
// may lose, repeat and reorder messages.

pub module

part src/messages, src/peer, src/hub

import bytes { Bytes }
import clock
import json { Json }
import ./src/differ as differs
import ./src/link as links { Leftovers, Link }

pub type Differ<T, Edit> = differs.Differ<T, Edit>
pub type BadDiff = links.BadDiff
pub type Report<Edit> = links.Report<Edit>
pub type Receipt = links.Receipt
pub type Positions = links.Positions
pub type Update<Edit> = links.Update<Edit>
pub type Version = links.Version
