// Keeps a save that was written without versions from being upgraded twice.
//
// Stet reads such a save as version 1 of every record, which is only known to be right if the app's
// records have no other. If they have, it has to be refused as it's read, or its working copy could
// be wrong.

import format { Coded, Format, Layout, Written }

// The name that such a save's working copy is looked for under. If any of `Types` has a version,
// it's one that no save has. A `where` would be plainer, but Stet can't compare that with an app's
// saved types, and would ask the app to vouch for it after every change to them.
pub const working_name<Types: Coded<F>, F: Format>: Str = if has_versions(format.layout<Types, F>) {
  "versions"
} else {
  "working"
}

// allow(may-not-terminate): Each call goes deeper into the layout.
fn has_versions(layout: Layout) -> Bool {
  has_versions_in_json(layout.root)
    or layout.types.any(declared => declared.laid.parts().any(part => has_versions_in_json(part)))
    or layout.types.any(declared => declared.laid is :record(record) and record.version > 1)
}

// What bytes hold as the text of its JSON has a layout of its own.
// allow(may-not-terminate): Each call goes deeper into the layout.
fn has_versions_in_json(written: Written) -> Bool {
  if written is :json_text(layout) { return has_versions(layout) }
  written.parts().any(part => has_versions_in_json(part))
}
