// Reads JSON Lines, which have an object to a line.
import json
import ./entry { Flaw }
import ./field { Field, entry_from }
import ./reading { Reading, Refusal }

pub fn read(text: Str) -> Reading {
  // Any line may leave these out. If all do, the log has them under other names, or not at all.
  var unseen: List<Field> = [:referrer, :fingerprint]
  var reading = Reading {}, has_object = false
  for index, line in text.lines() {
    if line.is_blank() { continue }
    reading.add(index + 1, () => {
      document = json.parse(line) catch _ { fail Flaw.malformed }
      object = document.root()
      if object.value() is :object(_) { has_object = true }
      unseen.retain(field => node_of(object, field) is none)
      entry_from(field => cell_of(object, field))
    })
  }

  // If no line is a whole object, it isn't the names that are at fault.
  if has_object and unseen.first() is some(field) { fail Refusal.no_field(field.name) }
  reading
}

// The first of the field's names that the line has decides, even if it's null or empty.
fn node_of(object: json.Node, field: Field) -> json.Node? {
  for name in field.names.words() {
    if object.get(name) is some(node) { return node }
  }

  none
}

fn cell_of(object: json.Node, field: Field) -> Text {
  node = node_of(object, field) else return ""
  if node.value() is :text(written) | :number(written) { return written }

  // A list or an object isn't a blank. It serves as a fingerprint, and is a flaw in a referrer.
  nested = if node.value() is :list(_) | :object(_) { node.json() } else { "" }
  if nested is "[]" | "\{}" { "" } else { nested }
}

pub fn is_object(line: Str) -> Bool {
  if not line.trim().starts_with("\{") { return false }
  _ = json.parse(line) catch _ { return false }
  true
}
