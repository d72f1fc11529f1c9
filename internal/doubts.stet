// Keeps track of the names whose values aren't known, since a line that can't be read may have set
// them.

import ./pieces { is_identifier, is_identifier_char }
import ./syntax { Line }

// The names that a line may have set.
pub type Reach = names(List<Text>) | any_name

pub type Doubts {
  // Whether a name that isn't in `by_name` is in doubt.
  has_others: Bool,
  by_name: Map<Text, Bool>,
}

pub fn Doubts.new() -> Doubts {
  claim every name: Text { not result.has(name) }

  Doubts { has_others: false, by_name: Map() }
}

pub fn Doubts.has(self, name: Str) -> Bool { @by_name.get(name) else @has_others }

pub fn Doubts.raise(edit self, reach: Reach) {
  claim every name: Text { @has(name) == ((old self).has(name) or reaches(reach, name)) }

  match reach {
    :names(names) => for name in names { @by_name[name] = true }
    :any_name => {
      @has_others = true
      @by_name = Map()
    }
  }
}

// Notes that a line which could be read has set or cleared this name.
pub fn Doubts.settle(edit self, settled: Str) {
  claim every name: Text { @has(name) == ((old self).has(name) and name != settled) }

  if @has(settled) { @by_name[settled] = false }
}

pub spec fn reaches(reach: Reach, name: Text) -> Bool {
  match reach {
    :names(names) => names.has(name)
    :any_name => true
  }
}

// Returns the names that a line may set.
pub fn reach_of(line: Line) -> Reach {
  match line {
    :assignment(name, _) | :lone_name(name) => :names([name])
    :bad(_, some(bad)) => :names([bad.name] + names_set_in(bad.source))

    // This may be a command, such as one that reads another file.
    :bad(_, none) => :any_name
    :blank | :continues(_) => :names([])
  }
}

// Returns the names that a bad assignment may set on the way, going only by how they're written.
fn names_set_in(source: Str) -> List<Text> {
  // It may hold other assignments, as "export A=1 B=2" does.
  var names = List<Text>(), word = ""
  for c in source.chars {
    if c == '=' { names.push(word) }
    if is_identifier_char(c) { word.push_char(c) } else { word.clear() }
  }

  // ${NAME:=default} assigns the default.
  for index, part in source.split_text("$\{").list() {
    if index > 0 and part.cut_text(":=") is (name, some(_)) { names.push(name) }
  }

  // Arithmetic can assign any name that's in it.
  if source.cut_text("$((").1 is some(rest) {
    for term in rest.char_list().split_where(c => not is_identifier_char(c)) {
      if is_identifier(term) { names.push(Text.from_chars(term)) }
    }
  }

  names
}
