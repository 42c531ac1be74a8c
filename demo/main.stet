// Ann and Bo share a shopping list through a hub. The app just edits its lists, and never records
// what it did. Each message goes through JSON, as it would on a network.

import json { Json }
import shadowsync { Differ, Hub, Peer, ToHub, ToPeer }

type Shopping = Map<Text, Int>

// An edit says what it expects to find, so that patch can tell when it no longer fits.
data Change is Json { item: Text, before: Int?, after: Int? }

fn diff(before: Shopping, after: Shopping) -> List<Change> {
  items = before.keys() + after.keys().filter(item => not before.has(item))
  items
    .map(item => Change { item, before: before.get(item), after: after.get(item) })
    .filter(change => change.before != change.after)
}

fn patch(edit list: Shopping, change: Change) -> Bool {
  if list.get(change.item) != change.before { return false }
  match change.after {
    some(count) => list[change.item] = count
    none => _ = list.swap_remove(change.item)
  }

  true
}

fn differ() -> Differ<Shopping, Change> { Differ.new(diff, patch) }

type Server { hub: Hub<Text, Shopping, Change>, list: Shopping }

fn Server.new(take list: Shopping) -> Server { Server { hub: Hub.new(differ()), list } }

// A real server would take the name from the caller's sign-in, and save the list before it answers.
fn Server.answer(edit self, name: Str, request: Str) -> Text {
  _ = @hub.receive(name, edit @list, json.decode<ToHub<Change>>(request))
  json.encode(
    @hub.send(name, @list) else panic("the hub can answer any peer that it has heard from")
  )
}

type Phone { owner: Text, peer: Peer<Shopping, Change>, list: Shopping }

fn Phone.new(owner: Str) -> Phone {
  list = Shopping()
  Phone { owner, peer: Peer.new(differ(), list), list }
}

fn Phone.request(edit self) -> Text { json.encode(@peer.send(@list)) }

fn Phone.take_answer(edit self, answer: Str) {
  match @peer.receive(edit @list, json.decode<ToPeer<Shopping, Change>>(answer)) {
    :ignored => {}
    :merged(report) => {
      @warn(report.rejected_there, "came too late")
      @warn(report.rejected_here, "overrides someone else's")
    }
    :out_of_step => Console.print("  {@owner} is out of step, and asks for the whole list")
    :resynced(resync) => {
      @warn(resync.rejected_there, "came too late")
      @warn(resync.unconfirmed, "may not have been saved")
      rejected = differ().apply(edit @list, resync.unsent)
      @warn(rejected, "came too late")
    }
  }
}

fn Phone.warn(self, changes: [Change], problem: Str) {
  for change in changes {
    Console.print("  {@owner}'s change to {change.item} {problem}")
  }
}

// A real app would do this on a timer.
fn Phone.sync(edit self, edit server: Server) {
  request = @request()
  answer = server.answer(@owner, request)
  @take_answer(answer)
}

fn settle(edit ann: Phone, edit bo: Phone, edit server: Server) {
  for _ in 0..4 {
    ann.sync(edit server)
    bo.sync(edit server)
  }

  Console.print("  Ann has {describe(ann.list)}. Bo has {describe(bo.list)}.")
}

fn describe(list: Shopping) -> Text {
  list.keys().sorted().map(item => "{list[item]} {item}").join(", ")
}

fn main() {
  var server = Server(Map.of_pairs([("eggs", 6)])), ann = Phone("Ann"), bo = Phone("Bo")
  Console.print("Ann and Bo join.")
  settle(edit ann, edit bo, edit server)

  Console.print("Both add something. Ann's message arrives twice, and no answer gets back.")
  ann.list["lemons"] = 2
  bo.list["pears"] = 4
  request = ann.request()
  for _ in 0..2 { _ = server.answer("Ann", request) }
  settle(edit ann, edit bo, edit server)

  Console.print("Both change the eggs.")
  ann.list["eggs"] = 12
  bo.list["eggs"] = 3
  settle(edit ann, edit bo, edit server)

  Console.print("The server restarts, and loses its shadows. Bo crosses off the lemons.")
  server = Server(server.list)
  bo.sync(edit server)
  _ = bo.list.swap_remove("lemons")
  settle(edit ann, edit bo, edit server)
}
