// Proves that a Hub or a Peer never merges a message twice, whatever happens in between. Each law
// returns whether it did.

import ../shadowsync { Hub, Id, Peer, ToHub, ToPeer, Update }
import ./counters { Gain, Presses }

pub type HubEvent =
  | receive(name: Text, message: ToHub<Gain>)
  | send(name: Text)
  | remove(name: Text)
  | change(Presses)

pub fn hub_merges_twice(
  edit hub: Hub<Text, Presses, Gain>,
  edit working: Presses,
  sender: Text,
  session: Id,
  update: Update<Gain>,
  between: [HubEvent],
) -> Bool {
  claim not result

  if hub.receive(sender, edit working, :update(session, update)) is not :merged(_) { return false }
  for event in between {
    invariant hub.has_reached(sender, session, update.version_after())

    match event {
      :receive(name, message) => _ = hub.receive(name, edit working, message)
      :send(name) => _ = hub.send(name, working) catch _ { continue }
      :remove(name) => hub.remove(name)
      :change(value) => working = value
    }
  }

  hub.receive(sender, edit working, :update(session, update)) is :merged(_)
}

pub type PeerEvent = receive(ToPeer<Presses, Gain>) | send | change(Presses)

pub fn peer_merges_twice(
  edit peer: Peer<Presses, Gain>,
  edit working: Presses,
  session: Id,
  update: Update<Gain>,
  between: [PeerEvent],
) -> Bool {
  spec request = (old peer).request

  // The peer relies on the hub not to answer another request with the same session.
  spec is_session_unique = every event in between {
    if event is :receive(:snapshot(snapshot)) and snapshot.session == session {
      snapshot.request == request
    }
  }

  spec has_no_restores = (old peer).joins_by_request()
    and every event in between { event is not :receive(:offer(_, _)) }

  claim if is_session_unique and has_no_restores { not result }

  if peer.receive(edit working, :update(session, update)) is not :merged(_) { return false }
  for event in between {
    invariant if is_session_unique and has_no_restores {
      peer.joins_by_request() and peer.has_reached(request, session, update.version_after())
    }

    match event {
      :receive(message) => _ = peer.receive(edit working, message)
      :send => _ = peer.send(working) catch _ { continue }
      :change(value) => working = value
    }
  }

  peer.receive(edit working, :update(session, update)) is :merged(_)
}
