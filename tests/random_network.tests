// Takes a hub and its peers through random steps, over a network that keeps every message and may
// deliver any of them at any time, any number of times, or never. Each random test supplies the
// Apps at its ends, which say what they do at each step, and what they expect.

import random { Rng }
import shadowsync { BadDiff, BadSave }
import ./board { Board }

// What a user does to a working copy.
pub type Deed = edit_peer | edit_hub | retitle_peer | retitle_hub

type Traffic = peer_sends | hub_sends | to_hub | to_peer

// `who` is the position of a peer.
pub trait Apps {
  type Request: Owned + Copy
  type Answer: Owned + Copy

  // Something that befalls an end or a message, such as a restart.
  type Event: Owned + Copy

  perform(edit self, deed: Deed, who: Size)

  undergo(edit self, event: Self.Event, who: Size, edit network: Network<Self>)
    fails BadDiff | BadSave

  // These return none if the end has nothing to send.
  peer_sends(edit self, who: Size) -> Self.Request? fails BadDiff
  hub_sends(edit self, who: Size) -> Self.Answer? fails BadDiff

  hub_receives(edit self, who: Size, request: Self.Request)
  peer_receives(edit self, who: Size, answer: Self.Answer)

  // What has to hold after every step.
  expect_sound(self)
}

pub data Network<A: Apps> {
  rng: Rng,
  // For each peer, every message that it has sent, and every one that the hub has sent it.
  to_hub: List<List<A.Request>>,
  to_peer: List<List<A.Answer>>,
}

pub fn Network.new(seed: u32, peer_count: Size) -> Network<A> {
  Network {
    rng: random.new(seed),
    to_hub: List.filled(peer_count, List<A.Request>()),
    to_peer: List.filled(peer_count, List<A.Answer>()),
  }
}

// Takes random steps. The rates say how many are events, and how many of the rest are round trips.
pub fn Network.wander(
  edit self,
  edit apps: A,
  steps: Int,
  events: [A.Event],
  event_rate: F64,
  trip_rate: F64,
) {
  for _ in 0..steps {
    who = @rng.below(@to_hub.size)
    if @rng.chance(event_rate) and @rng.choice(events) is some(event) {
      apps.undergo(event, who, edit self)
    } else if @rng.chance(trip_rate) {
      @round_trip(edit apps, who)
    } else if @rng.chance(0.25) {
      apps.perform(Deed.all[@rng.below(Deed.all.size)], who)
    } else {
      traffic = Traffic.all[@rng.below(Traffic.all.size)]
      @carry(edit apps, traffic, who)
    }

    apps.expect_sound()
  }
}

fn Network.carry(edit self, edit apps: A, traffic: Traffic, who: Size) {
  match traffic {
    :peer_sends => _ = @post_request(edit apps, who)
    :hub_sends => _ = @post_answer(edit apps, who)
    :to_hub => if @pick_request(who) is some(request) { apps.hub_receives(who, request) }
    :to_peer => if @pick_answer(who) is some(answer) { apps.peer_receives(who, answer) }
  }
}

// Picks the position of one of `count` messages or saves. It's mostly a recent one, so that the
// ends make progress.
pub fn Network.pick(edit self, count: Size) -> Size? {
  if count == 0 { return none }
  reach = [1, 1, 2, count][@rng.below(4)]
  count - 1 - @rng.below(min(reach, count))
}

pub fn Network.pick_request(edit self, who: Size) -> A.Request? {
  at = try @pick(@to_hub[who].size)
  @to_hub[who][at]
}

pub fn Network.pick_answer(edit self, who: Size) -> A.Answer? {
  at = try @pick(@to_peer[who].size)
  @to_peer[who][at]
}

// In these two, an end sends, and the network keeps its message for later.
pub fn Network.post_request(edit self, edit apps: A, who: Size) -> A.Request? {
  request = try apps.peer_sends(who)
  @to_hub[who].push(request)
  request
}

fn Network.post_answer(edit self, edit apps: A, who: Size) -> A.Answer? {
  answer = try apps.hub_sends(who)
  @to_peer[who].push(answer)
  answer
}

// In these two, the message also arrives at once.
pub fn Network.peer_speaks(edit self, edit apps: A, who: Size) {
  if @post_request(edit apps, who) is some(request) { apps.hub_receives(who, request) }
}

pub fn Network.hub_speaks(edit self, edit apps: A, who: Size) {
  if @post_answer(edit apps, who) is some(answer) { apps.peer_receives(who, answer) }
}

pub fn Network.round_trip(edit self, edit apps: A, who: Size) {
  @peer_speaks(edit apps, who)
  @hub_speaks(edit apps, who)
}

// Gives each peer a round trip in turn, that many times.
pub fn Network.rounds(edit self, edit apps: A, count: Int) {
  for _ in 0..count {
    for who in 0..@to_hub.size { @round_trip(edit apps, who) }
  }
}

// For apps whose edits each add 1 to a tally of their own, so that a 2 was applied twice.
pub fn expect_nothing_twice(boards: [Board]) {
  expect boards.all(board => board.tallies.all((_, tally) => tally == 1))
}
