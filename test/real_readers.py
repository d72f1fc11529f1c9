#!/usr/bin/env python3
"""Compares each preset with the program that it describes, on generated files.

Usage: real_readers.py [COUNT [SEED]]. A reader that isn't installed is left out.
"""
import http.server
import importlib.util
import json
import logging
import os
import random
import shutil
import subprocess
import sys
import tempfile
import threading
import unittest.mock

VARIABLES = {"X": "from x", "EMPTY": ""}
STARTS = ["A=", "B=", "C="] * 12 + [
    "export A=", "export\tB=", " C=", "A =", "A = ", "a.b=", "'A'=", "\ufeffA=",
    "A", "X", "export B", "# ", "",
]
FRAGMENTS = ["a", "b", "n", "é"] * 3 + [
    " ", "\t", "\u00a0", "#", " #", "=", ":", "~", "-", "{", "}", "'", '"', "`", ";", "*",
    "\\", "\\\\", "\\'", '\\"', "\\$", "\\\n", "\n", "\r", "$", "$A", "$X", "${A}", "${B}", "${X}",
    "${", "${A:-", "${C:-d}", "${EMPTY:-d}", "${C:-$X}", "${A:-${B}}",
]


def generate(rng):
    def value():
        mark = rng.choice(["", "", "'", '"', '"'])
        return mark + "".join(rng.choices(FRAGMENTS, k=rng.randrange(5))) + mark

    def line():
        rest = rng.choice([""] * 8 + [" # note", value()])
        return rng.choice(STARTS) + value() + rest + rng.choice(["\n"] * 12 + ["\r\n", ""])

    return "".join(line() for _ in range(rng.randint(1, 3)))


# Each reader returns the settings that it finds in a file, or None if it refuses the file.
def read_with_shell(path):
    script = f'set -ae; . "$1"; exec {shutil.which("env")} -0'
    run = subprocess.run(
        [shutil.which("dash"), "-c", script, "dash", path],
        env={**VARIABLES, "PATH": os.devnull}, cwd=os.path.dirname(path),
        stdin=subprocess.DEVNULL, capture_output=True, timeout=60,
    )
    if run.returncode != 0 or run.stderr:
        return None
    pairs = (entry.split("=", 1) for entry in run.stdout.decode().split("\0")[:-1])
    return {
        name: value for name, value in pairs
        if name not in ("PATH", "PWD", "_") and VARIABLES.get(name) != value
    }


class Engine(http.server.BaseHTTPRequestHandler):
    """Stands in for Docker's engine. The real client parses the file, and this echoes the result."""

    def do_POST(self):
        request = json.loads(self.rfile.read(int(self.headers["Content-Length"])))
        self.send_response(201)
        self.end_headers()
        self.wfile.write(json.dumps({"Id": json.dumps(request["Env"] or [])}).encode())

    def log_message(self, *_):
        pass


def read_with_docker(path):
    with http.server.HTTPServer(("127.0.0.1", 0), Engine) as engine:
        threading.Thread(target=engine.serve_forever, args=[0.002], daemon=True).start()
        run = subprocess.run(
            [shutil.which("docker"), "--config", os.path.dirname(path),
             "--host", f"tcp://127.0.0.1:{engine.server_port}", "create", "--env-file", path, "image"],
            env={**VARIABLES, "DOCKER_API_VERSION": "1.44"}, capture_output=True, timeout=60,
        )
        engine.shutdown()
    if run.returncode != 0:
        return None
    return dict(entry.split("=", 1) for entry in json.loads(run.stdout) if "=" in entry)


def read_with_python(path):
    import dotenv

    with unittest.mock.patch.dict(os.environ, VARIABLES, clear=True):
        values = dotenv.dotenv_values(path, encoding="utf-8")
    return {name: value for name, value in values.items() if value is not None}


# These are in the order of the driver's answers. Docker starts slowly, so it gets every tenth file.
READERS = [
    ("shell", shutil.which("dash"), read_with_shell, 1),
    ("docker", shutil.which("docker"), read_with_docker, 10),
    ("python-dotenv", importlib.util.find_spec("dotenv"), read_with_python, 1),
]


def main():
    count = int(sys.argv[1]) if len(sys.argv) > 1 else 3000
    rng = random.Random(int(sys.argv[2]) if len(sys.argv) > 2 else 1)
    files = [generate(rng) for _ in range(count)]
    # These straddle docker's longest line, at places that it doesn't skip.
    files[0], files[10] = f"A={'x' * 65_533}\n", f"A={'x' * 65_534}\n"
    logging.disable()
    mismatches = 0
    with tempfile.TemporaryDirectory() as folder:
        driver, path = os.path.join(folder, "driver"), os.path.join(folder, "settings")
        subprocess.run(["stet", "build", "tests/driver/main.stet", "--dev", "-o", driver], check=True)
        request = json.dumps({"files": files, "variables": VARIABLES}).encode()
        output = subprocess.run([driver], input=request, stdout=subprocess.PIPE, check=True).stdout
        answers = [json.loads(line) for line in output.splitlines()]
        assert len(answers) == len(files)

        for column, (name, is_installed, read, step) in enumerate(READERS):
            if not is_installed:
                print(f"{name}: not installed")
                continue

            # The package promises nothing about a spoiled file, and a shell might run it.
            cases = [(text, row[column]) for text, row in zip(files[::step], answers[::step])]
            usable = [(text, answer) for text, answer in cases if answer["is_usable"]]
            assert len(usable) > len(cases) / 10, f"{name} refuses nearly everything"
            for text, answer in usable:
                with open(path, "wb") as file:
                    file.write(text.encode())
                real, ours = read(path), dict(answer["settings"])
                if real != ours:
                    mismatches += 1
                    print(f"{name} reads {text!r} as {real}, and not {ours}")
            print(f"{name}: compared {len(usable)} of {len(cases)} files")
    sys.exit(1 if mismatches else 0)


main()
