// Proves that no save, however it's damaged, makes restoring panic. Each law returns whether the
// save was accepted.

import ../shadowsync { Hub, HubSave, Peer, PeerSave }
import ./two_ends { Gain, Presses, differ }

pub fn restores_peer(save: PeerSave<Presses, Gain>) -> Bool {
  claim never panics

  _ = Peer.restore(differ(), save) catch _ { return false }
  true
}

pub fn restores_hub(save: HubSave<Text, Presses, Gain>) -> Bool {
  claim never panics

  _ = Hub.restore(differ(), save) catch _ { return false }
  true
}
