// This file is only here for its proofs, which are about many calls. Users can't import it.

import ./laws/two_ends
import ./laws/repeats
import ./laws/resyncs
import ./laws/saves
