// Differential synchronization: keeps freely edited copies of a value in step, over a network that
// may lose, repeat and reorder messages.

pub module

import ./src/differ

pub type Differ<T: Owned + Copy, Edit: Owned + Copy> = differ.Differ<T, Edit>
