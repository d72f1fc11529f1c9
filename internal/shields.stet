// A name is a shield if its value may be what keeps a reader from using a default that has one of
// its own names, as A's does in B=${A:-$RANDOM}. Without that value, the line would be refused.

import ./syntax { Line }

// Returns each shield, with the index of the last line that relies on it. `shielded` has the
// indexes of the lines with such a default.
pub fn find_shields(lines: [Line], shielded: Set<Int>) -> Map<Text, Int> {
  var shields = Map<Text, Int>()
  for index, line in reverse lines {
    :assignment(assigned, pieces) = line else continue
    sets_shield = shields.has(assigned)
    for piece in pieces {
      name = piece.reference() else continue
      is_shield = sets_shield or (shielded.has(index) and piece is :open_default(_))
      if is_shield and not shields.has(name) { shields[name] = index }
    }
  }

  shields
}
