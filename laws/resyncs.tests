// The law's steps do lead to conflicts, resyncs and edits in doubt, so its claims aren't idle.

// The steps of a round trip, after `earlier` messages each way.
fn exchange(earlier: Size) -> List<Step> {
  [:peer_sends, :to_hub(earlier), :hub_sends, :to_peer(earlier)]
}

test "a press that conflicts is reported and undone" {
  steps = exchange(0) + [:hub_presses, :peer_presses] + exchange(1)
  level = Presses { hub: 1 }
  expect play(steps)?.now
    == View { at_peer: level, at_hub: level, told: Told { rejected: 1 }, resyncs: 1 }
}

test "a press whose message was damaged is handed back, and then arrives" {
  damaged: List<Step> = [
    :peer_presses,
    :peer_sends,
    :fault(:damaged_to_hub(1, 99)),
    :hub_sends,
    :to_peer(1),
  ]
  level = Presses { peer: 1 }
  expect play(exchange(0) + damaged + exchange(2) + exchange(3))?.now
    == View { at_peer: level, at_hub: level, told: Told {}, resyncs: 2 }
}

test "a press in flight is unconfirmed only if the hub forgets the session" {
  stray = Fault.stray(:join(Id { run: -1, count: 0 }))
  fault = each(stray, :remove_peer, :restart_hub)
  steps = exchange(0) + [:peer_presses, :fault(fault)] + exchange(1) + exchange(2)
  expect play(steps)?.now.told.unconfirmed == if fault == stray { 0 } else { 1 }
}

test "four round trips bring the ends level after a resync" {
  steps = exchange(0) + [:peer_presses, :peer_sends, :peer_presses, :fault(:restart_hub)]
  level = Presses { peer: 1 }
  expect play(steps)?.settled
    == View { at_peer: level, at_hub: level, told: Told { unconfirmed: 1 }, resyncs: 2 }
}

test "the ends fall silent once they've told each other everything" {
  steps = exchange(0) + [:peer_presses]
  expect play(steps)?.is_silent == false
  expect play(steps + exchange(1)) is some(views) and views.is_silent and views.is_listed
}
