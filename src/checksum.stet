// The default checksum: a hash of a value's JSON that ignores the order of its Maps and Sets.
//
// It makes one pass over the text, since parsing or sorting that would take several times as long.
// Each item or member is hashed on its own. A list's are then chained, and any others added up.

import json { Json }
import xxh
import ./outline as outlines { Outline }

pub fn json_checksum<T: Json>(value: T) -> u32 {
  u32.wrap(hash_json(json.encode(value), outlines.outline<T>))
}

// A list or an object that's being read. Its entries are its items or its members.
type Level {
  outline: read Outline,
  is_object: Bool,
  // The hash of the outer level's entry, up to this one's opening bracket.
  lead: u64,
  // Where the current entry starts.
  start: Size,
  // Of the entries before that.
  count: Size = 0,
  total: u64 = 0,
}

// The levels are kept in a list, since a peer can nest a RawJson too deeply for recursion.
fn hash_json(text: Str, root: Outline) -> u64 {
  var levels = List<Level>(), hash = seed, at = 0
  while at < text.size {
    byte = text[at]
    match byte {
      '"' => hash = add_string(hash, text, edit at)
      '[' | '{' => {
        outline = if levels.last() is some(outer) { outer.inner_outline(text, at) } else { root }
        lead = add_byte(hash, byte)
        levels.push(Level { outline, is_object: byte == '{', lead, start: at + 1 })
        hash = seed
      }
      ',' => {
        levels[levels.size - 1].end_entry(hash, text, at)
        hash = seed
      }
      ']' | '}' => {
        var level = levels.pop() else panic("JSON's brackets are balanced")
        level.end_entry(hash, text, at)
        hash = level.lead +% level.total
      }
      ' ' | '\t' | '\n' | '\r' => {}
      else => hash = add_byte(hash, byte)
    }

    at += 1
  }

  mix(hash)
}

// Returns the outline of the list or object that opens at `bracket`.
fn Level.inner_outline(self, text: Str, bracket: Size) -> read Outline {
  from self

  if @is_object { @outline.member(text[@start..bracket]) } else { @outline.item(@count) }
}

inline fn Level.end_entry(edit self, hash: u64, text: Str, end: Size) {
  if @is_object or @outline.is_unordered {
    @total +%= mix(hash)
  } else {
    @total = mix(@total ^ hash)
  }

  if not @outline.cases.is_empty() and @outline.cases.get(text[@start..end]) is some(case) {
    @outline = case
  }

  @count += 1
  @start = end + 1
}

// Hashes the string that opens at `at`, and moves to its closing quote.
inline fn add_string(before: u64, text: [u8], edit at: Int) -> u64 {
  // Most names are short, and are quicker to hash while looking for their end.
  var hash = before
  for _ in 0..short_string {
    hash = add_byte(hash, text[at])
    at += 1
    if text[at] == '"' { return add_byte(hash, '"') }
    if text[at] == '\\' { break }
  }

  rest = at
  loop {
    at += text[at..].find_in(quote_or_escape) else panic("JSON's strings are closed")
    if text[at] == '"' { return xxh.xxh64(text[rest..at], hash) }
    at += 2
  }
}

const short_string = 16
const quote_or_escape = ascii_set("\"\\")

// These two are FNV-1a's.
const seed: u64 = 0xcbf29ce484222325
fn add_byte(hash: u64, byte: u8) -> u64 { (hash ^ u64(byte)) *% 0x100000001b3 }

// SplitMix64's last step. Without it, entries that swapped their values could have the same sum.
fn mix(hash: u64) -> u64 {
  first = (hash ^ (hash >> 30)) *% 0xbf58476d1ce4e5b9
  second = (first ^ (first >> 27)) *% 0x94d049bb133111eb
  second ^ (second >> 31)
}
