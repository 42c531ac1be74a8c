// JSON writes a Set, and a Map whose keys aren't text, just as it writes a list. An Outline says
// where those are in a type's JSON, which can't be told from the text.

import format { Layout, Member, Variant, Written }
import json { Json }

pub data Outline {
  // For a value that's written as a list. The last of `items` also stands for any after it.
  is_unordered: Bool = false,
  items: List<Outline> = [],
  // For one that's written as an object, by each member's label, such as `"name":`.
  members: Map<Text, Outline> = Map(),
  other_members: Box<Outline>? = none,
  // What that object turns out to be after a member such as `"kind":"dog"`. Tags are written first.
  cases: Map<Text, Outline> = Map(),
}

// Fits any JSON that has no such lists.
const plain = Outline {}

pub const outline<T: Json>: Outline = {
  layout = format.layout<T, json.Format>

  // A type that contains itself is left for `json.encode` to refuse, which says why.
  if format.nests<T, json.Format> { plain } else { outline_of(layout, layout.root) }
}

pub fn Outline.item(self, position: Size) -> read Outline {
  @items.get(min(position, @items.size - 1)) else plain
}

pub fn Outline.member(self, label: Str) -> read Outline {
  from self

  @members.get(label) else @other_members?.value else plain
}

// allow(may-not-terminate): This runs during the build, on a type that doesn't contain itself.
fn outline_of(layout: Layout, written: Written) -> Outline {
  match written {
    :list(item, _) | :slice(item, _) | :array(item, _, _) => in_order(layout, [item])
    :tuple(items) => in_order(layout, items)
    :set(item) => Outline { is_unordered: true, items: [outline_of(layout, item)] }
    :map(key, value, _, :pairs) => Outline {
      is_unordered: true,
      items: [in_order(layout, [key, value])],
    }
    :map(_, value, _, _) => Outline { other_members: Box.of(outline_of(layout, value)) }
    :optional(held) | :boxed(held) | :frozen(held) | :flat(held) => outline_of(layout, held)
    :named(position) => match layout.types[position].laid {
      :record(record) => of_record(layout, record.members)
      :variant(variant) => of_variant(layout, variant)
      :wrapper(held, _, _) | :stand_in(held, _) => outline_of(layout, held)
      else => plain
    }
    else => plain
  }
}

fn in_order(layout: Layout, items: [Written]) -> Outline {
  Outline { items: items.map(item => outline_of(layout, item)) }
}

fn of_record(layout: Layout, members: [Member]) -> Outline {
  var whole = Outline {}
  for member in members {
    part = outline_of(layout, member.value)
    whole.add(if member.role == :flat { part } else { with_member(member.name, part) })
  }

  whole
}

fn of_variant(layout: Layout, variant: Variant) -> Outline {
  var whole = Outline {}
  for case in variant.cases {
    held = if case.values is [only] {
      outline_of(layout, only)
    } else {
      in_order(layout, case.values)
    }

    if variant.tag is some(tag) {
      whole.cases[label_of(tag) + json.quote(case.name)] = held
    } else {
      whole.add(if variant.is_untagged { held } else { with_member(case.name, held) })
    }
  }

  whole
}

fn with_member(name: Str, take member: Outline) -> Outline {
  Outline { members: Map.of_pairs([(label_of(name), member)]) }
}

fn label_of(name: Str) -> Text { "{json.quote(name)}:" }

// Takes in another part of the same object, or another case of an untagged variant. No two of those
// overlap.
// allow(may-not-terminate): Each call goes one case deeper into one of the two outlines.
fn Outline.add(edit self, other: Outline) {
  var cases = Map<Text, Outline>()
  for tag, case in other.cases {
    cases[tag] = copy self
    cases[tag].add(case)
  }

  for tag, case in @cases {
    cases[tag] = copy case
    cases[tag].add(other)
  }

  @cases = cases
  for name, member in other.members { @members[name] = member }
  if other.other_members is some(member) { @other_members = copy member }
  @is_unordered = @is_unordered or other.is_unordered
  @items.extend(other.items)
}
