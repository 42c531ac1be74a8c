// What can happen to a message or a save on its way to whoever reads it.

import bytes { Anywhere, Bytes }
import json { Json }
import shadowsync { ToHub, ToPeer, Update }

pub type Medium = json | bytes

pub fn Medium.write<T: Json + Bytes<Anywhere>>(self, value: T) -> List<u8> {
  match self {
    :json => json.encode(value).into_bytes()
    :bytes => bytes.encode(value)
  }
}

pub fn Medium.read<T: Owned + Json + Bytes<Anywhere>>(self, file: [u8]) -> T? {
  match self {
    :json => json.try_decode<T>(try file.utf8())
    :bytes => bytes.try_decode<T>(file)
  }
}

// Returns a message as it comes out of a server or a database that sorts the keys of its JSON.
pub fn relayed<Message: Json + Owned>(message: Message) -> Message {
  sorted = json.sort_keys(json.encode(message)) else panic("the relay can't parse the message")
  json.try_decode<Message>(sorted) else panic("the message can't be read with its keys sorted")
}

// These give an update the wrong checksum, as if the shadows disagreed. Other messages are
// unharmed.
pub fn damaged_request<Edit: Owned + Copy>(take message: ToHub<Edit>) -> ToHub<Edit> {
  if edit message is :update(_, update) { damage(edit update) }
  message
}

pub fn damaged_answer<T: Owned + Copy, Edit: Owned + Copy>(
  take message: ToPeer<T, Edit>,
) -> ToPeer<T, Edit> {
  if edit message is :update(_, update) { damage(edit update) }
  message
}

fn damage<Edit: Owned + Copy>(edit update: Update<Edit>) { update.checksum ^= 1 }
