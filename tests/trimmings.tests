import envfiles { Dialect, compare }
import envfiles/presets { docker, python_dotenv, shell }
import ./helpers { test_limit }

// Returns the spelling of each rival of the first disagreement.
fn spellings(text: Str, dialects: [Dialect]) -> List<Text?> {
  compare(text, dialects, max_total_size: test_limit).disagreements[0].rivals
    .map(rival => rival.spelling)
}

test "a spelling keeps the export and the comment" {
  expect spellings("export B=two words # note\n", [shell, python_dotenv])
    == [none, some("export B='two words' # note\n")]
}

test "with docker, a comment goes above and the export is dropped" {
  dialects = [shell, docker, python_dotenv]
  var text = "export URL=x # the api\nKEEP=me\nB=\"2\"   # it's two\n"
  comparison = compare(text, dialects)
  for disagreement in reverse comparison.disagreements {
    text = disagreement.mend(text, disagreement.rivals[0]) else panic("it has a spelling")
  }

  expect text == "# the api\nURL=x\nKEEP=me\n# it's two\nB=2\n"
  expect compare(text, dialects).is_clean()
}

test "a comment is kept without its CR" {
  expect spellings("PORT=80 # web\r\n", [shell, docker, python_dotenv])
    == [some("# web\nPORT=80\n"), none]
}

test "it's only a comment for the rival that takes it for one" {
  expect spellings("A= #x\n", [shell, python_dotenv]) == [some("#x\nA=\n"), some("A=#x\n")]
}
