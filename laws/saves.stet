// Proves that no save, however it's damaged, makes restoring panic, at any revision. Those laws
// return whether the save was accepted.

import ../shadowsync { Differ, Hub, HubSave, Peer, PeerSave }
import ./counters { Gain, Presses, differ }

pub fn restores_peer(save: PeerSave<Presses, Gain>, revision: u32) -> Bool {
  claim never panics

  _ = Peer.restore(Differ { ..differ(), revision }, save) catch _ { return false }
  true
}

pub fn restores_hub(save: HubSave<Text, Presses, Gain>, revision: u32) -> Bool {
  claim never panics

  _ = Hub.restore(Differ { ..differ(), revision }, save) catch _ { return false }
  true
}
