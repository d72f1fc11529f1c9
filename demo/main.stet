// Checks a file that's shared by a launcher script, docker and a Python application.

import envfiles
import envfiles/presets

const shared_file = """
  # Settings for the shop
  PORT=8080
  REGION="eu-west"
  TIMEOUT=30 # seconds
  CACHE=$\{HOME\}/cache
  GREETING='Hello there'
  """

fn main() {
  dialects = [presets.shell, presets.docker, presets.python_dotenv]
  variables: envfiles.Variables = Map.of_pairs([("HOME", "/home/shop")])
  Console.print(envfiles.compare(shared_file, dialects, variables).report())
}
