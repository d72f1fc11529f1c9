// Replaces the references in a value.

import ../dialects { Defaults, Dialect, References }
import ./doubts { Doubts }
import ./pieces { Piece }
import ./reasons { Reason }

// All that a reference can see. In `earlier`, a name that has been cleared has none.
pub data Scope {
  earlier: read Map<Text, Text?>,
  variables: read Map<Text, Text>,
  doubts: read Doubts,
}

const no_doubts = Doubts()

pub fn Scope.without_doubts(earlier: Map<Text, Text?>, variables: Map<Text, Text>) -> Scope {
  Scope { earlier, variables, doubts: no_doubts }
}

pub fn Scope.get(self, name: Str) -> Str? fails Reason {
  if @doubts.has(name) { fail :unknown_reference(name) }
  @find(name)
}

fn Scope.find(self, name: Str) -> Str? {
  if @earlier.get(name) is some(value) { value else "" } else { try @variables.get(name) }
}

// Returns why a reference can't be followed, if only the reader knows this name's value.
fn Scope.own_name_refusal(self, name: Str, dialect: Dialect) -> Reason? {
  if dialect.reserved_names.has(name) { return :reserved_name(name) }

  // Passing a name that's in doubt wouldn't settle it, so `get` has the better reason.
  if not dialect.supplied_names.has(name) or @doubts.has(name) { return none }
  has_value = @earlier.get(name) is some(some(_)) or @variables.has(name)
  if has_value { none } else { :supplied_name(name) }
}

// Says whether a value has such a reference, even in a default that isn't used.
pub fn Scope.has_own_name(self, pieces: [Piece], dialect: Dialect) -> Bool {
  pieces.any(
    piece => piece.reference() is some(name) and @own_name_refusal(name, dialect) is not none
  )
}

// Returns none if the value has more than `room` bytes. A value that's refused takes no room, so
// the rest of its references are still looked up.
pub fn expand(pieces: [Piece], dialect: Dialect, scope: Scope, room: Size) -> Text? fails Reason {
  claim if succeeds and result is some(text) { text.size <= room }
  claim if pieces.is_empty() { succeeds and result == "" }
  claim if pieces is [:literal(text)] { succeeds and (result is none or result == text) }

  references = dialect.references
  var value: Text? = "", refusal: Reason? = none
  var unused_defaults = 0  // This counts the open defaults that are being skipped.
  for piece in pieces {
    if unused_defaults > 0 {
      if piece is :open_default(_) { unused_defaults += 1 }
      if piece is :close_default { unused_defaults -= 1 }
      continue
    }

    if piece.reference() is some(name) and scope.own_name_refusal(name, dialect) is some(reason) {
      fail reason
    }

    {
      match piece {
        :literal(text) => add(edit value, text, room)
        :bare(name) =>
          add(edit value, scope.get(name) else if_unset(name, "${name}", references), room)
        :braced(name) =>
          add(edit value, scope.get(name) else if_unset(name, "$\{{name}\}", references), room)
        :open_default(name) => if scope.get(name) is some(found)
            and beats_default(found, references.defaults) {
          add(edit value, found, room)
          unused_defaults = 1
        }
        :close_default => {}
      }
    } catch reason {
      // A reader may just skip this line, so look on for one of its own names, which spoils the
      // file.
      if refusal is none { refusal = reason }
      if piece is :open_default(_) { unused_defaults = 1 }
    }
  }

  if refusal is some(reason) { fail reason }
  value
}

// For each name whose value rests on others that aren't set and have no default, the first of
// those. It's shared, since any number of lines can rest on one long name.
pub type UnsetNames = Map<Text, Frozen<Text>>

// Returns the first name that expanding a value would meet, in its own line or by way of an earlier
// one, that isn't set and has no default.
pub fn first_unset_name(
  pieces: [Piece],
  defaults: Defaults,
  scope: Scope,
  rests_on: UnsetNames,
) -> Frozen<Text>? {
  var unused_defaults = 0  // This counts the open defaults that are being skipped.
  for piece in pieces {
    if unused_defaults > 0 {
      if piece is :open_default(_) { unused_defaults += 1 }
      if piece is :close_default { unused_defaults -= 1 }
      continue
    }

    name = piece.reference() else continue
    if rests_on.get(name) is some(unset) { return unset }
    found = scope.find(name)
    if piece is :open_default(_) {
      if found is some(value) and beats_default(value, defaults) { unused_defaults = 1 }
    } else if found is none {
      return Frozen.of(copy name)
    }
  }

  none
}

// Makes the value none if it would have more than `room` bytes.
fn add(edit value: Text?, part: Str, room: Size) {
  edit text = value else return
  if text.size + part.size <= room { text.add(part) } else { value = none }
}

fn if_unset(name: Str, as_written: Str, references: References) -> Text fails Reason {
  match references.unset {
    :empty => ""
    :kept => as_written
    :refused => fail :unset_reference(name)
  }
}

fn beats_default(value: Str, defaults: Defaults) -> Bool {
  not (value.is_empty() and defaults is :if_unset_or_empty)
}
