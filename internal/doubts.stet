// Keeps track of the names whose values aren't known, since a line that can't be read may have set
// them.

// The names that a line may have set.
pub type Reach = names(List<Text>) | any_name

pub type Doubts {
  // Whether a name that isn't in `by_name` is in doubt.
  has_others: Bool,
  by_name: Map<Text, Bool>,
}

pub fn Doubts.new() -> Doubts {
  claim every name: Text { not result.has(name) }

  Doubts { has_others: false, by_name: Map() }
}

pub fn Doubts.has(self, name: Str) -> Bool { @by_name.get(name) else @has_others }

pub fn Doubts.raise(edit self, reach: Reach) {
  claim every name: Text { @has(name) == ((old self).has(name) or reaches(reach, name)) }

  match reach {
    :names(names) => for name in names { @by_name[name] = true }
    :any_name => {
      @has_others = true
      @by_name = Map()
    }
  }
}

// Notes that a line which could be read has set or cleared this name.
pub fn Doubts.settle(edit self, settled: Str) {
  claim every name: Text { @has(name) == ((old self).has(name) and name != settled) }

  if @has(settled) { @by_name[settled] = false }
}

pub spec fn reaches(reach: Reach, name: Text) -> Bool {
  match reach {
    :names(names) => names.has(name)
    :any_name => true
  }
}
