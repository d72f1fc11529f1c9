// This file is only here for its proofs.

import ./envfiles { Dialect, Reading, Setting, Variables, examine, spell }

// A spelling reads back as its value in each dialect that it was made for, with any variables, and
// does nothing else.
pub fn spell_then_read(
  setting: Setting,
  dialects: [Dialect],
  chosen: Size,
  variables: Variables,
) -> Reading? {
  require chosen < dialects.size

  claim if succeeds and result is some(reading) {
    reading.lines.size > 0 and reading.lines[0] == :sets(setting)
  }

  claim if succeeds and result is some(reading) {
    every i in 1..reading.lines.size { reading.lines[i] is :continues(_) | :nothing }
  }

  line = try spell(setting.name, setting.value, dialects)
  examine(line, dialects[chosen], variables)
}
