// Reads files of NAME=value lines by the rules of different programs, and finds the lines that they
// understand differently. Start with `compare` or `rewrite`, and the dialects in presets.stet.

pub module

must not panic
must terminate

part reading, spelling, layout, comparison, mending, safety, rewriting, place, judging, report

import system
import ./dialects { Mark, Quote }
import ./internal/doubts { Doubts, reach_of, reaches }
import ./internal/expansion { Scope, UnsetNames, expand, first_unset_name }
import ./internal/pieces { Piece }
import ./internal/reasons
import ./internal/syntax
import ./internal/visible { visible }

pub type Dialect = dialects.Dialect
pub type Reason = reasons.Reason

// The variables that the caller passes in, by name.
pub type Variables = Map<Text, Text>
