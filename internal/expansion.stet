// Replaces the references in a value.

import ../dialects { Defaults, Dialect, UnsetReference }
import ./doubts { Doubts }
import ./pieces { Piece }
import ./reasons { Reason }

// All that a reference can see. In `earlier`, a name that has been cleared has none.
pub data Scope {
  earlier: read Map<Text, Text?>,
  variables: read Map<Text, Text>,
  doubts: read Doubts,
}

const no_doubts = Doubts()

pub fn Scope.without_doubts(earlier: Map<Text, Text?>, variables: Map<Text, Text>) -> Scope {
  Scope { earlier, variables, doubts: no_doubts }
}

fn Scope.find(self, name: Str) -> Str? {
  if @earlier.get(name) is some(value) { value else "" } else { try @variables.get(name) }
}

// One step of a walk through a value's pieces, which skips the defaults that aren't used.
data Step {
  piece: read Piece,
  // The value that a reference stands for. It's none if there's none, or if its default is used.
  found: Str?,
  skipped: Size = 0,  // How many of the pieces after it are an unused default.
}

// Says whether the piece refers to a name that isn't set, and has no default for it.
fn Step.is_unset(self) -> Bool { @piece is :bare(_) | :braced(_) and @found is none }

fn Scope.step_at(self, at: Size, pieces: [Piece], defaults: Defaults) -> Step {
  proved require at < pieces.size

  piece = pieces[at]
  name = piece.reference() else return Step { piece, found: none }
  found = @find(name)
  if piece is not :open_default(_) { return Step { piece, found } }

  // A name that's in doubt may have a value, so its default can't be counted on.
  if (found is some(value) and beats_default(value, defaults)) or @doubts.has(name) {
    Step { piece, found, skipped: size_of_default(pieces[at + 1..]) }
  } else {
    Step { piece, found: none }
  }
}

fn beats_default(value: Str, defaults: Defaults) -> Bool {
  not (value.is_empty() and defaults is :if_unset_or_empty)
}

// Returns how many of the pieces after a default's opening belong to it, with its closing.
fn size_of_default(rest: [Piece]) -> Size {
  var depth = 1
  for index, piece in rest {
    if piece is :open_default(_) { depth += 1 }
    if piece is :close_default { depth -= 1 }
    if depth == 0 { return index + 1 }
  }

  rest.size
}

// Returns why a piece can't be expanded.
fn Scope.refusal(self, step: Step, dialect: Dialect) -> Reason? {
  name = try step.piece.reference()
  if @own_name_refusal(name, dialect) is some(reason) { return reason }
  if @doubts.has(name) { return :unknown_reference(name) }
  if dialect.references.unset is :refused and step.is_unset() { return :unset_reference(name) }
  none
}

// Returns why a reference can't be followed, if only the reader knows this name's value.
fn Scope.own_name_refusal(self, name: Str, dialect: Dialect) -> Reason? {
  if dialect.reserved_names.has(name) { return :reserved_name(name) }

  // Passing a name that's in doubt wouldn't settle it, so the doubt is the better reason.
  if not dialect.supplied_names.has(name) or @doubts.has(name) { return none }
  has_value = @earlier.get(name) is some(some(_)) or @variables.has(name)
  if has_value { none } else { :supplied_name(name) }
}

// Says whether a value has such a reference, even in a default that isn't used.
pub fn Scope.has_own_name(self, pieces: [Piece], dialect: Dialect) -> Bool {
  pieces.any(
    piece => piece.reference() is some(name) and @own_name_refusal(name, dialect) is not none
  )
}

// Returns none if the value has more than `room` bytes. A value that's refused takes no room, so
// the rest of its references are still looked up.
pub fn expand(pieces: [Piece], dialect: Dialect, scope: Scope, room: Size) -> Text? fails Reason {
  claim if succeeds and result is some(text) { text.size <= room }
  claim if pieces.is_empty() { succeeds and result == "" }
  claim if pieces is [:literal(text)] { succeeds and (result is none or result == text) }

  var value: Text? = "", refusal: Reason? = none, at = 0
  while at < pieces.size {
    step = scope.step_at(at, pieces, dialect.references.defaults)
    if scope.refusal(step, dialect) is some(reason) {
      // The first reason counts, unless one of the reader's own names follows. A reader may just
      // skip a line for any other reason, but that one spoils the file.
      is_own_name = reason is :reserved_name(_) | :supplied_name(_)
      if refusal is none or is_own_name { refusal = reason }
      if is_own_name { break }
    } else {
      add_step(edit value, step, dialect.references.unset, room)
    }

    at += 1 + step.skipped
  }

  if refusal is some(reason) { fail reason }
  value
}

// For each name whose value rests on others that aren't set and have no default, the first of
// those. It's shared, since any number of lines can rest on one long name.
pub type UnsetNames = Map<Text, Frozen<Text>>

// Returns the first name that expanding a value would meet, in its own line or by way of an earlier
// one, that isn't set and has no default.
pub fn first_unset_name(
  pieces: [Piece],
  defaults: Defaults,
  scope: Scope,
  rests_on: UnsetNames,
) -> Frozen<Text>? {
  var at = 0
  while at < pieces.size {
    step = scope.step_at(at, pieces, defaults)
    if step.piece.reference() is some(name) {
      if rests_on.get(name) is some(unset) { return unset }
      if step.is_unset() { return Frozen.of(copy name) }
    }

    at += 1 + step.skipped
  }

  none
}

fn add_step(edit value: Text?, step: Step, unset: UnsetReference, room: Size) {
  if step.found is some(found) { return add(edit value, found, room) }
  match step.piece {
    :literal(text) => add(edit value, text, room)
    :bare(name) => if unset is :kept { add(edit value, "${name}", room) }
    :braced(name) => if unset is :kept { add(edit value, "$\{{name}\}", room) }
    :open_default(_) | :close_default => {}
  }
}

// Makes the value none if it would have more than `room` bytes.
fn add(edit value: Text?, part: Str, room: Size) {
  edit text = value else return
  if text.size + part.size <= room { text.add(part) } else { value = none }
}
