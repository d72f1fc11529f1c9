// Replaces the references in a value.

import ../dialects { Defaults, References }
import ./pieces { Piece }
import ./reasons { Reason }

// All that a reference can see. In `earlier`, a name that has been cleared has none.
pub data Scope { earlier: read Map<Text, Text?>, variables: read Map<Text, Text> }

pub fn Scope.get(self, name: Str) -> Str? {
  if @earlier.get(name) is some(value) { value else "" } else { try @variables.get(name) }
}

// Returns none as soon as the value has more than `room` bytes.
pub fn expand(pieces: [Piece], references: References, scope: Scope, room: Size) -> Text?
    fails Reason {
  claim if succeeds and result is some(text) { text.size <= room }
  claim if pieces.is_empty() { succeeds and result == "" }
  claim if pieces is [:literal(text)] { succeeds and (result is none or result == text) }

  var value = ""
  var unused_defaults = 0  // This counts the open defaults that are being skipped.
  for piece in pieces {
    if unused_defaults > 0 {
      if piece is :open_default(_) { unused_defaults += 1 }
      if piece is :close_default { unused_defaults -= 1 }
      continue
    }

    match piece {
      :literal(text) => value.add(text)
      :bare(name) => value.add(scope.get(name) else if_unset(name, "${name}", references))
      :braced(name) => value.add(scope.get(name) else if_unset(name, "$\{{name}\}", references))
      :open_default(name) => if scope.get(name) is some(found)
          and beats_default(found, references.defaults) {
        value.add(found)
        unused_defaults = 1
      }
      :close_default => {}
    }

    if value.size > room { return none }
  }

  value
}

fn if_unset(name: Str, as_written: Str, references: References) -> Text fails Reason {
  match references.unset {
    :empty => ""
    :kept => as_written
    :refused => fail :unset_reference(name)
  }
}

fn beats_default(value: Str, defaults: Defaults) -> Bool {
  not (value.is_empty() and defaults is :if_unset_or_empty)
}
