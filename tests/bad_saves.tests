import json { Json }
import shadowsync { Differ, Hub, HubSave, Peer, PeerSave, ToHub }
import ./board { Board, Change, differ, higher_checksum }
import ./ends { Client, Server, joined_client }
import ./trips { plan, trips }

// Returns ends that have something in every part of their saves. They only retitle, since the
// board's patch can overflow on a huge tally.
fn busy_ends() -> (Server, Client) {
  var (server, ann) = plan()
  var bo = joined_client("bo", edit server)
  bo.value.title = "Bo's"
  _ = trips(1, edit bo, edit server)
  bo = joined_client("bo", edit server)
  ann.value.title = "Mine"
  _ = server.receive("ann", ann.send())
  _ = server.send("ann")
  ann.value.title = "Offline"
  ann.restart()
  ann.value.title = "Restored"
  (server, ann)
}

// Returns each text that has one of the numbers or Booleans changed.
fn misprints(text: Str) -> List<Text> {
  var found = List<Text>()
  for at, byte in text.bytes {
    if at == 0 or text[at - 1] is not ':' | '[' { continue }
    end = at + (text[at..].find_in(value_end) else 0)
    words: List<Text> = match byte {
      't' | 'f' => ["true", "false"]
      '0'..='9' => [-1, 0, 1, 2, 1000, Int.min_value(), Int.max_value()].map(n => "{n}")
      else => []
    }

    for word in words { found.push("{text[..at]}{word}{text[end..]}") }
  }

  found
}

const value_end = ascii_set(",]}")

test "a peer's save with any number wrong is refused, or else the peer catches up" {
  var refused = 0
  for n in 0..misprints(json.encode(busy_ends().1.save())).size {
    var (server, ann) = busy_ends()
    save =
      json.try_decode<PeerSave<Board, Change>>(misprints(json.encode(ann.save()))[n]) else continue
    expect save.working.title == "Restored"
    ann.restore(save) catch _ {
      refused += 1
      continue
    }

    _ = trips(6, edit ann, edit server)
    expect ann.value == server.value
  }

  expect refused > 0
}

test "a hub's save with any number wrong is refused, or else its peer catches up" {
  var refused = 0
  for n in 0..misprints(json.encode(busy_ends().0.save())).size {
    var (server, ann) = busy_ends()
    save = json.try_decode<HubSave<Text, Board, Change>>(misprints(json.encode(server.save()))[n])
      else continue
    expect save.working.title == "Bo's"
    server.restore(save) catch _ {
      refused += 1
      continue
    }

    _ = trips(6, edit ann, edit server)
    expect ann.value == server.value
  }

  expect refused > 0
}

// Returns a save with the first of these words in its JSON replaced.
fn altered<Save: Json + Owned>(save: Save, words: Str, replacement: Str) -> Save {
  text = json.encode(save)
  (before, after) = text.cut_text(words)
  json.decode<Save>("{before}{replacement}{after else panic("{text} doesn't have {words}")}")
}

test "a hub's save that contradicts itself is refused, even by a later revision" {
  (server, _) = busy_ends()
  (words, replacement) = each(
    (`"name":"bo"`, `"name":"ann"`),
    (`"next_count":3`, `"next_count":2`),
    (`"next_count":3`, `"next_count":9223372036854775807`),
    (`"owes_snapshot":false`, `"owes_snapshot":true`),
    (`"count":0},"started_as"`, `"count":-1},"started_as"`),
    (`"count":0},"owes_snapshot"`, `"count":1},"owes_snapshot"`),
    (`"count":1},"receipt"`, `"count":2},"receipt"`),
    (`"count":1},"receipt"`, `"count":0},"receipt"`),
    (`"is_last_batch_own":false`, `"is_last_batch_own":true`),
  )
  save = altered(server.save(), words, replacement)
  expect Hub.restore(Differ { ..differ(), revision: each(0, 1) }, save) fails :contradiction
}

test "a hub's save whose shadows can't be rebuilt is refused, unless an upgrade drops them" {
  (server, _) = busy_ends()
  (words, replacement) = each((`"shadow":0`, `"shadow":2`), (`"title":"Bo's"`, `"title":"Cy's"`))
  save = altered(server.save(), words, replacement)
  expect Hub.restore(differ(), save) fails :contradiction
  expect Hub.restore(Differ { ..differ(), revision: 1 }, save).1 == save.working
}

test "a peer's save that contradicts itself is refused" {
  var (_, ann) = busy_ends()
  (words, replacement) = each(
    (`"count":0`, `"count":9223372036854775807`),
    (`"restores":1`, `"restores":9223372036854775807`),
    (`"restores":0`, `"restores":2`),
    (`"first":`, `"first":-`),
    (`"joined":`, `"unknown":`),
    (`["Plan","Mine"]`, `["Plain","Mine"]`),
  )
  expect ann.restore(altered(ann.save(), words, replacement)) fails :contradiction
}

test "a save whose shadows don't match the checksum is refused, and still has the working copy" {
  (server, ann) = busy_ends()
  other = Differ { ..differ(), checksum: higher_checksum }
  hub_save = server.save()
  expect Hub.restore(other, hub_save) fails :wrong_checksum
  expect hub_save.working == server.value
  peer_save = ann.save()
  expect Peer.restore(other, peer_save) fails :wrong_checksum
  expect peer_save.working == ann.value
}

test "nothing that a peer sends spoils the hub's save" (messages: List<ToHub<Change>>) {
  var (server, _) = plan()
  for message in messages {
    _ = server.receive("ann", message)
    server.restart()
  }

  expect server.hub.peers() == ["ann"]
}
