// Lets test/real_readers.py call the package. It reads a Request as JSON, and prints a Row for each
// of its files, and then for each file that a spelling or a rewrite would turn one into.

import envfiles
import io
import json { Json }
import envfiles/presets

data Request is Json { files: List<Text>, variables: Map<Text, Text> }

data Answer is Json {
  is_usable: Bool,
  // Whether some line is reported as unsupported, so that the package promises nothing.
  is_unknown: Bool,
  bad_lines: List<Int>,
  settings: List<(Text, Text)>,
}

// What each preset makes of a file.
data Row is Json { text: Text, is_rewritten: Bool, answers: List<Answer> }

fn answer(reading: envfiles.Reading) -> Answer {
  Answer {
    is_usable: reading.is_usable(),
    is_unknown: reading.problems().any(problem => problem.reason.is_unsupported()),
    bad_lines: reading.problems().map(problem => problem.line),
    settings: reading.settings().map(setting => (setting.name, setting.value)),
  }
}

fn mendings(text: Str, dialects: [envfiles.Dialect], variables: envfiles.Variables) -> List<Text> {
  envfiles.compare(text, dialects, variables).disagreements.flat_map(
    disagreement => disagreement.rivals.filter_map(rival => disagreement.mend(text, rival))
  )
}

fn rewrites(text: Str, sources: [envfiles.Dialect], variables: envfiles.Variables) -> List<Text> {
  groups: List<List<envfiles.Dialect>> = [
    [presets.shell],
    [presets.docker],
    [presets.shell, presets.python_dotenv],
  ]
  var texts = List<Text>()
  for source in sources {
    for targets in groups {
      :done(new_text, changes) = envfiles.rewrite(text, source, targets, variables) else continue
      if not changes.is_empty() { texts.push(new_text) }
    }
  }

  texts
}

fn main() {
  request = json.decode<Request>(io.read_stdin())
  dialects = [presets.shell, presets.docker, presets.python_dotenv]

  // Docker has no quotes, so most of the hard spellings are only found without it.
  var mended = Set<Text>()
  for text in request.files {
    mended.extend(mendings(text, dialects, request.variables))
    mended.extend(mendings(text, [presets.shell, presets.python_dotenv], request.variables))
  }

  others = request.files + mended.keys()
  rewritten = Set.of(request.files.flat_map(text => rewrites(text, dialects, request.variables)))
  for index, text in others + rewritten.keys() {
    answers = dialects.map(dialect => answer(envfiles.examine(text, dialect, request.variables)))
    Console.print(json.encode(Row { text, is_rewritten: index >= others.size, answers }))
  }
}
