import envfiles { Dialect, Variables }

// Reads a file, and returns its settings in the form "A=<1> B=<2>".
pub fn shown(text: Str, dialect: Dialect, variables: Variables = Map()) -> Text {
  settings = envfiles.read(text, dialect, variables)
  settings.map(setting => "{setting.name}=<{setting.value}>").join(" ")
}

pub fn variables(pairs: [(Str, Str)]) -> Variables {
  Map.of(pairs, ((name, value)) => (copy name, copy value))
}
