#!/usr/bin/env python3
"""Compares each preset with the program that it describes, on generated files, and on those files
with each suggested spelling in place or once rewritten.

Usage: real_readers.py [COUNT [SEED]]. A reader that isn't installed is left out.
"""
import collections
import functools
import http.server
import importlib.util
import json
import logging
import os
import random
import re
import shutil
import subprocess
import sys
import tempfile
import threading
import unittest.mock

VARIABLES = {"X": "from x", "EMPTY": ""}
RESERVED_NAMES = """UID EUID PPID GROUPS RANDOM SRANDOM SECONDS EPOCHSECONDS EPOCHREALTIME LINENO
    OPTIND IFS SHLVL SHELLOPTS BASHOPTS BASHPID""".split()
SUPPLIED_NAMES = "PWD PATH HOSTNAME SHELL TERM OSTYPE HOSTTYPE MACHTYPE".split()
OWN_NAMES = RESERVED_NAMES + SUPPLIED_NAMES
STARTS = ["A=", "B=", "C="] * 12 + [
    "export A=", "export\tB=", " C=", "A =", "A = ", "a.b=", "'A'=", "\ufeffA=",
    "A", "X", "export B", "# ", "",
    "export ", "export\u00a0A=", "A\u00a0B=", "\u00a0A=", "1A=", "=", "A\\\n=", "export \\\nA=",
]
FRAGMENTS = ["a", "b", "n", "é"] * 3 + [
    " ", "\t", "\u00a0", "#", " #", "=", ":", "~", "-", "{", "}", "'", '"', "`", ";", "*",
    "\\", "\\\\", "\\'", '\\"', "\\$", "\\\n", "\n", "\r", "$", "$A", "$X", "${A}", "${B}", "${X}",
    "${", "${A:-", "${C:-d}", "${EMPTY:-d}", "${C:-$X}", "${A:-${B}}",
    ",", "{a,", "b}", "{a,b}", "{1..3}",
]

# Every reader gets all of these. They straddle docker's longest line, try each kind of space and
# escape and each of a shell's own names, and keep the files that have found a fault.
CHOSEN_FILES = [f"A={'x' * size}{end}" for size in (65_533, 65_534) for end in ("\n", "")] + [
    f"{space}A=1\nB{space}C={space}2{space}\n"
    for space in " \t\x0b\x0c\r\x1c\x1f\x85\xa0\u1680\u180e\u2000\u200a\u200b\u2028\u202f\u3000"
] + [
    f"A={mark}\\{letter}.{mark}\n" for mark in ("", "'", '"') for letter in "abfnrtv0$`"
] + [
    text for name in OWN_NAMES
    for text in (f"A=${name}\n", f"A=${{{name}:-d}}\n", f"{name}=7\nA=${{{name}}}\n")
] + [
    "export # note\n", "A=1 \\\n\n", "export A \\\n\n", 'export "A=1"\n', "A\nB=1\nA=2\n",
    'A="x\\\ny"\nC=3\n', "export *\n", "X=$X\n", "export -n\n", "export A{1,2}\n",
]

# These files are unsupported, but run no command, so a shell can safely be given them. The last two
# lines show what the second has done to N and U.
SIDE_EFFECT_FILES = [
    f"N=1\n{start}{mark}x{value}{mark}\nB=$N\nC=$U\n"
    for start in ("A=", "export A=") for mark in ("", '"') for value in [
        "${U=2}", "${U:=2}", "${EMPTY:-${U:=2}}", "${N%x}${U:=2}", "${U:=$((N+=1))}", "${N%x}",
        "$((N = 5))", "$((N <<= 2))", "$((N*=3))", "$((U|=4))", "$((1 + (N -= 1)))",
        "$((N ? U+=2 : 0))", "$((1))$((N^=2))", "$((N+=1, U+=1))", "$((N++))", "$((--U))",
    ]
]


def generate(rng):
    def value():
        mark = rng.choice(["", "", "'", '"', '"'])
        return mark + "".join(rng.choices(FRAGMENTS, k=rng.randrange(5))) + mark

    def line():
        rest = rng.choice([""] * 8 + [" # note", value()])
        return rng.choice(STARTS) + value() + rest + rng.choice(["\n"] * 12 + ["\r\n", ""])

    return "".join(line() for _ in range(rng.randint(1, 3)))


# Each reader returns the settings that it finds in a file, or None if it refuses the file.
def read_with_shell(command, path, assigned):
    script = f'set -ae; . "$1"; exec {shutil.which("env")} -0'
    run = subprocess.run(
        [shutil.which(command[0]), *command[1:], "-c", script, "sh", path],
        env={**VARIABLES, "PATH": os.devnull}, cwd=os.path.dirname(path),
        stdin=subprocess.DEVNULL, capture_output=True, timeout=60,
    )
    if run.returncode != 0 or run.stderr:
        return None
    pairs = (entry.split("=", 1) for entry in run.stdout.decode().split("\0")[:-1])
    always_there = {"PATH", "PWD", "SHLVL", "_"} - assigned
    return {name: value for name, value in pairs if name not in always_there}


class Engine(http.server.BaseHTTPRequestHandler):
    """Stands in for Docker's engine. The real client parses the file, and this echoes the result."""

    def do_POST(self):
        request = json.loads(self.rfile.read(int(self.headers["Content-Length"])))
        self.send_response(201)
        self.end_headers()
        self.wfile.write(json.dumps({"Id": json.dumps(request["Env"] or [])}).encode())

    def log_message(self, *_):
        pass


def read_with_docker(path):
    with http.server.HTTPServer(("127.0.0.1", 0), Engine) as engine:
        threading.Thread(target=engine.serve_forever, args=[0.002], daemon=True).start()
        run = subprocess.run(
            [shutil.which("docker"), "--config", os.path.dirname(path),
             "--host", f"tcp://127.0.0.1:{engine.server_port}", "create", "--env-file", path, "image"],
            env={**VARIABLES, "DOCKER_API_VERSION": "1.44"}, capture_output=True, timeout=60,
        )
        engine.shutdown()
    if run.returncode != 0:
        assert b"invalid env file" in run.stderr, run.stderr
        return None
    return dict(entry.split("=", 1) for entry in json.loads(run.stdout) if "=" in entry)


def python_statements(path):
    import dotenv.parser

    with open(path, encoding="utf-8") as file:
        return list(dotenv.parser.parse_stream(file))


def read_with_python(path):
    import dotenv

    with unittest.mock.patch.dict(os.environ, VARIABLES, clear=True):
        values = dotenv.dotenv_values(path, encoding="utf-8")

    # Its dict gives a name a place even where it's cleared, and the package only where it's set.
    names = [each.key for each in python_statements(path) if each.value is not None]
    return {name: values[name] for name in names if values[name] is not None}


def lines_that_python_skips(path):
    # A statement's text starts with any blank lines before it.
    return [
        each.original.line + re.match(r"\s*", each.original.string)[0].count("\n")
        for each in python_statements(path) if each.error
    ]


# A file that has only comments, and lines with one assignment or one export, by a shell's grammar.
GAP = r"(?:[ \t]|\\\n)*"
PART = r"""(?:\\.|\\\Z|'[^']*'|"(?:\\.|[^"\\])*"|[^ \t\n'"\\;&|<>()`])"""
STATEMENT = rf"(?:[A-Za-z_](?:\w|\\\n)*={PART}*|export[ \t]{GAP}(?!#|\\\n){PART}+)"
COMMENT = r"(?:#[^\n]*)?"
LINE = rf"{GAP}(?:{COMMENT}|{STATEMENT}(?:[ \t]{GAP}{COMMENT})?)"
ONLY_ASSIGNMENTS = re.compile(rf"(?:{LINE}\n)*{LINE}", re.ASCII | re.DOTALL)


# Each check returns what's wrong with the package's answer about a file, or None.
def check_shell(command, text, path, answer):
    real = read_with_shell(command, path, {name for name, _ in answer["settings"]})
    if not answer["is_usable"] and not ONLY_ASSIGNMENTS.fullmatch(text):
        return None  # Any other command spoils the file, even if a shell would carry on.

    # A shell shows its whole environment, with the variables that it was given.
    ours = {**VARIABLES, **dict(answer["settings"])} if answer["is_usable"] else None
    return None if real == ours else f"it reads {real}, and not {ours}"


def check_in_order(real, answer):
    theirs = None if real is None else [list(pair) for pair in real.items()]
    ours = answer["settings"] if answer["is_usable"] else None
    return None if theirs == ours else f"it reads {theirs}, and not {ours}"


def check_docker(_text, path, answer):
    return check_in_order(read_with_docker(path), answer)


def check_python(_text, path, answer):
    skipped = lines_that_python_skips(path)
    if skipped != answer["bad_lines"]:
        return f"it skips lines {skipped}, and not {answer['bad_lines']}"
    return check_in_order(read_with_python(path), answer)


# A preset may only give up on a file that has a match for `hard_forms`.
Reader = collections.namedtuple("Reader", "name column is_installed check hard_forms step")
HARD_FOR_SHELL = (r"""[\0`;&|<>()~]|\$[-\d{[$?!#@*'"]|\\\n|export[ \t][^=\n]*['"\\$*?[{]"""
                  r"|export[ \t]+-|(?s:export[ \t].*\{.*(,|\.\.).*\})"
                  rf"|\b({'|'.join(RESERVED_NAMES)})=|\$\{{?({'|'.join(OWN_NAMES)})\b")

# `column` is the preset's place in the driver's answers. Either shell may be a system's sh. Docker
# starts slowly, so it gets every tenth file.
READERS = [
    Reader("dash", 0, shutil.which("dash"), functools.partial(check_shell, ["dash"]),
           HARD_FOR_SHELL, 1),
    Reader("bash", 0, shutil.which("bash"), functools.partial(check_shell, ["bash", "--posix"]),
           HARD_FOR_SHELL, 1),
    Reader("docker", 1, shutil.which("docker"), check_docker, r"\0", 10),
    Reader("python-dotenv", 2, importlib.util.find_spec("dotenv"), check_python,
           r"""\0|\r(?!\n)|(?m:^)\s*(export\s+)?['"]|\$\{[^}:]*[$\\]""", 1),
]


def compare(reader, cases, path):
    """Prints each file that the reader and its preset differ over, and returns how many there are."""
    mismatches, kinds = 0, collections.Counter()
    for text, answer in cases:
        if answer["is_unknown"]:
            # The package promises nothing about such a file, and a shell might run it.
            kinds["unsupported"] += 1
            fault = None if re.search(reader.hard_forms, text) else "nothing in it is unsupported"
        else:
            kinds["with a bad line" if answer["bad_lines"] else "readable"] += 1
            with open(path, "wb") as file:
                file.write(text.encode())
            fault = reader.check(text, path, answer)
        if fault:
            mismatches += 1
            print(f"{reader.name}, given {text[:200]!r}: {fault[:500]}")

    print(f"{reader.name}: {dict(kinds)}")
    assert kinds["readable"] > len(cases) / 10, f"{reader.name} refuses nearly everything"
    assert kinds["with a bad line"] > len(cases) / 20, f"{reader.name} refuses nearly nothing"
    return mismatches


def compare_side_effects(command, rows, path):
    """Prints each value that the package shows below a bad line, but that the shell doesn't have."""
    mismatches = compared = 0
    for row in rows:
        with open(path, "wb") as file:
            file.write(row["text"].encode())
        real = read_with_shell(command, path, set())
        if real is None:
            continue  # dash lacks some of bash's operators.
        for name, value in row["answers"][0]["settings"]:
            if name in ("B", "C"):
                compared += 1
                if real[name] != value:
                    mismatches += 1
                    print(f"{command[0]}, given {row['text']!r}: {name} is {real[name]!r}, not {value!r}")

    assert compared > len(rows) / 2, f"hardly any values were compared with {command[0]}"
    return mismatches


def main():
    count = int(sys.argv[1]) if len(sys.argv) > 1 else 3000
    rng = random.Random(int(sys.argv[2]) if len(sys.argv) > 2 else 1)
    files = CHOSEN_FILES + [generate(rng) for _ in range(count)] + SIDE_EFFECT_FILES
    logging.disable()
    mismatches = 0
    with tempfile.TemporaryDirectory() as folder:
        driver, path = os.path.join(folder, "driver"), os.path.join(folder, "settings")
        subprocess.run(["stet", "build", "tests/driver/main.stet", "--dev", "-o", driver], check=True)
        request = json.dumps({"files": files, "variables": VARIABLES}).encode()
        output = subprocess.run([driver], input=request, stdout=subprocess.PIPE, check=True).stdout
        rows = [json.loads(line) for line in output.splitlines()]
        rewritten = [row for row in rows if row["is_rewritten"]]
        rows = [row for row in rows if not row["is_rewritten"]]
        assert len(rewritten) > len(files) / 5, "hardly any files were rewritten"
        assert [row["text"] for row in rows[:len(files)]] == files
        assert len(rows) > len(files) * 1.2, "hardly any spellings were suggested"

        side_effects = [row for row in rows if row["text"] in SIDE_EFFECT_FILES]
        for command in (["dash"], ["bash", "--posix"]):
            if shutil.which(command[0]):
                mismatches += compare_side_effects(command, side_effects, path)

        # Every third mended or rewritten file is enough to keep a run well under a minute.
        rows = rows[:len(files)] + rows[len(files)::3] + rewritten[::3]

        for reader in READERS:
            if not reader.is_installed:
                print(f"{reader.name}: not installed")
                continue

            cases = [(row["text"], row["answers"][reader.column]) for row in rows]
            chosen = len(CHOSEN_FILES)
            mismatches += compare(reader, cases[:chosen] + cases[chosen::reader.step], path)
    sys.exit(1 if mismatches else 0)


main()
