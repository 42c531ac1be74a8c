// A hub and its peers, each of which runs one of two releases of an app. Messages go as JSON, and
// each end saves when docs/saving.md says to.

import bytes { Anywhere, Bytes }
import json { Json }
import shadowsync { Differ, HubSave, PeerSave, ToHub, ToPeer }
import ./ends { Client, Server }
import ./transport { Medium }

// The ends that run one release. An upgrade changes an end's types, so it moves to another Release.
pub data Release<T: Owned + Copy + Json + Bytes<Anywhere>, Edit: Owned + Copy + Json + Bytes<Anywhere>> {
  differ: Differ<T, Edit>,
  medium: Medium,
  server: Server<T, Edit>? = none,
  clients: Map<Text, Client<T, Edit>> = Map(),
  // Each of those ends' latest save.
  files: Map<Text, List<u8>> = Map(),
  // The edits that were reported as rejected or `unconfirmed`.
  troubles: List<Edit> = [],
}

pub fn Release.has(self, name: Str) -> Bool {
  if name == "hub" { @server is not none } else { @clients.has(name) }
}

pub fn Release.value_at(self, name: Str) -> edit T {
  if name != "hub" { return @clients[name].value }
  (@server else panic("the hub has another release")).value
}

pub fn Release.edit_at(edit self, name: Str, change: Edit) {
  _ = @differ.patch(edit @value_at(name), change)
  @save(name)
}

fn Release.save(edit self, name: Str) {
  if @clients.get(name) is some(client) { @files[name] = @medium.write(client.save()) }
  if name == "hub" and @server is some(server) { @files[name] = @medium.write(server.save()) }
}

fn Release.open(edit self, name: Str, file: [u8]) {
  if name == "hub" {
    save = @medium.read<HubSave<Text, T, Edit>>(file) else panic("the hub's save can't be read")
    @server = Server.from_save(@differ, save)
  } else {
    save = @medium.read<PeerSave<T, Edit>>(file) else panic("{name}'s save can't be read")
    @clients[name] = Client.from_save(name, @differ, save)
  }

  @files[name] = copy file
}

fn Release.close(edit self, name: Str) -> List<u8>? {
  if name == "hub" { @server = none } else { _ = @clients.swap_remove(name) }
  @files.swap_remove(name)
}

fn Release.request(edit self, name: Str) -> Text? {
  edit client = try @clients.get(name)
  message = json.encode(client.send())
  @save(name)
  message
}

fn Release.take_request(edit self, name: Str, text: Str) {
  edit server = @server else return
  message = json.try_decode<ToHub<Edit>>(text) else panic("the hub can't read {text}")
  if server.receive(name, message) is :merged(report) {
    @troubles.extend(report.rejected_here + report.rejected_there)
  }
}

fn Release.answer(edit self, name: Str) -> Text? {
  edit server = try @server
  message = json.encode(try server.hub.send(name, server.value))
  @save("hub")
  message
}

fn Release.take_answer(edit self, name: Str, text: Str) {
  edit client = @clients.get(name) else return
  message = json.try_decode<ToPeer<T, Edit>>(text) else panic("{name} can't read {text}")
  match client.receive(message) {
    :ignored | :out_of_step => {}
    :merged(report) => @troubles.extend(report.rejected_here + report.rejected_there)
    :resynced(resync) => {
      rejected = client.apply(resync.unsent)
      @troubles.extend(resync.rejected_there + resync.unconfirmed + rejected)
      @save(name)
    }
  }
}

// An app whose ends move from one release to the next, each in its own time.
pub data Rollout<Old: Owned + Copy + Json + Bytes<Anywhere>, OldEdit: Owned + Copy + Json + Bytes<Anywhere>, New: Owned + Copy + Json + Bytes<Anywhere>, NewEdit: Owned + Copy + Json + Bytes<Anywhere>> {
  earlier: Release<Old, OldEdit>,
  later: Release<New, NewEdit>,
}

pub const peers: List<Text> = ["ann", "bo"]

// Returns a hub with this value, and peers that have joined it. All run the earlier release.
pub fn Rollout.new(
  earlier: Differ<Old, OldEdit>,
  later: Differ<New, NewEdit>,
  value: Old,
  medium: Medium,
) -> Rollout<Old, OldEdit, New, NewEdit> {
  var rollout = Rollout {
    earlier: Release { differ: earlier, medium, server: Server(earlier, value) },
    later: Release { differ: later, medium },
  }

  for name in peers { rollout.earlier.clients[name] = Client(name, earlier, value) }

  rollout.rounds(2)
  rollout
}

// Restores an end from its latest save, in the later release.
pub fn Rollout.upgrade(edit self, name: Str) {
  @later.open(name, @earlier.close(name) else @later.close(name) else panic("{name} has no save"))
}

// Restores an end from its latest save, in the release that it runs.
pub fn Rollout.restart(edit self, name: Str) {
  if @earlier.close(name) is some(file) { @earlier.open(name, file) } else { @upgrade(name) }
}

pub fn Rollout.request(edit self, name: Str) -> Text {
  @earlier.request(name) else @later.request(name) else panic("{name} isn't running")
}

pub fn Rollout.take_request(edit self, name: Str, text: Str) {
  @earlier.take_request(name, text)
  @later.take_request(name, text)
}

pub fn Rollout.answer(edit self, name: Str) -> Text? {
  @earlier.answer(name) else @later.answer(name)
}

pub fn Rollout.take_answer(edit self, name: Str, text: Str) {
  @earlier.take_answer(name, text)
  @later.take_answer(name, text)
}

pub fn Rollout.rounds(edit self, count: Int) {
  for _ in 0..count {
    for name in peers {
      @take_request(name, @request(name))
      if @answer(name) is some(text) { @take_answer(name, text) }
    }
  }
}

// Expects every end to pass a test, with nothing rejected or `unconfirmed` on the way.
pub fn Rollout.expect_everywhere(self, is_right: fn(New) -> Bool) {
  for name in peers + ["hub"] { expect is_right(@later.value_at(name)) }
  expect @earlier.troubles.is_empty() and @later.troubles.is_empty()
}
