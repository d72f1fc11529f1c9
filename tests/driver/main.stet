// Lets test/real_readers.py call the package. It reads a Request as JSON, and prints the answers.

import envfiles
import io
import json { Json }
import envfiles/presets

data Request is Json { files: List<Text>, variables: Map<Text, Text> }

data Answer is Json {
  is_usable: Bool,
  // Whether some line is reported as unsupported, so that the package promises nothing.
  is_unknown: Bool,
  bad_lines: List<Int>,
  settings: List<(Text, Text)>,
}

fn answer(reading: envfiles.Reading) -> Answer {
  Answer {
    is_usable: reading.is_usable(),
    is_unknown: reading.problems().any(problem => problem.reason is :unsupported(_)),
    bad_lines: reading.problems().map(problem => problem.line),
    settings: reading.settings().map(setting => (setting.name, setting.value)),
  }
}

fn main() {
  request = json.decode<Request>(io.read_stdin())
  dialects = [presets.shell, presets.docker, presets.python_dotenv]
  for text in request.files {
    Console.print(
      json.encode(
        dialects.map(dialect => answer(envfiles.examine(text, dialect, request.variables)))
      )
    )
  }
}
