#!/usr/bin/env python3
"""Runs README.md's Stet and JavaScript examples, as a caller who copied them would."""

import itertools
import os
import re
import shutil
import subprocess
import tempfile
import unittest
from collections import namedtuple
from pathlib import Path

PACKAGE = Path(__file__).resolve().parent.parent
NODE = shutil.which("nodejs") or shutil.which("node")
BUILDS = {"stet": ["stet"], "js": ["js", "wasm"]}
CODE_AND_OUTPUT = re.compile(r"```(stet|js)\n(.*?)```\n(?:```text\n(.*?)```)?", re.DOTALL)

Example = namedtuple("Example", "section language code output")
work = tempfile.TemporaryDirectory()


def examples():
    for section in (PACKAGE / "README.md").read_text().split("\n## "):
        for found in CODE_AND_OUTPUT.findall(section):
            yield Example(section.split("\n")[0], *found)


def output_of(command, folder):
    return subprocess.run(command, cwd=folder, check=True, stdout=subprocess.PIPE, text=True).stdout


def setUpModule():
    unittest.addModuleCleanup(work.cleanup)
    output_of(["stet", "new", "stet", "tool", "empty"], work.name)
    output_of(["stet", "add", PACKAGE, "local/subtree"], Path(work.name, "stet"))
    for build in BUILDS["js"]:
        installed = Path(work.name, build, "node_modules", "stet-subtree")
        output_of(["stet", "build", "--lib", build, "subtree.stet", "-o", installed], PACKAGE)


def run(code, build):
    folder = Path(work.name, build)
    if build == "stet":
        (folder / "src/main.stet").write_text(code)
        return output_of(["stet", "run", "src/main.stet"], folder)

    (folder / "main.mjs").write_text(code)
    return output_of([NODE, "main.mjs"], folder)


class ReadmeTest(unittest.TestCase):
    def example_with(self, section, language, text):
        for example in examples():
            if (example.section, example.language) == (section, language) and text in example.code:
                return example.code

        self.fail(f"{section} has no {language} example with {text}")

    def test_every_example_prints_what_is_shown(self):
        for example in examples():
            for build in BUILDS[example.language]:
                with self.subTest(section=example.section, build=build):
                    self.assertEqual(run(example.code, build), example.output)

    def test_a_misspelled_field_is_refused_in_javascript(self):
        code = self.example_with("Withholding", "js", "withheld: true")
        for build in BUILDS["js"]:
            self.assertRegex(run(code, build), "^Refused: .*withheld")

    def test_a_misspelled_field_is_refused_in_json(self):
        code = self.example_with("Withholding", "stet", '{"cost":1,"value":1,"isWithheld":true}')
        self.assertRegex(run(code, "stet"), "^Refused: .*isWithheld")

    def test_a_secret_is_withheld_or_refused_however_the_field_is_spelled(self):
        spellings = ["is_withheld", "isWithheld", "withheld", "iswithheld", "IsWithheld", "hidden"]
        for language, given, right in [
            ("js", "withheld: true", "isWithheld"),
            ("stet", '"isWithheld":true', "is_withheld"),
        ]:
            code = self.example_with("Withholding", language, given)
            for build, spelling in itertools.product(BUILDS[language], spellings):
                # The JSON reader only quotes a name that's close to a real one.
                name = "the name at column" if (build, spelling) == ("stet", "hidden") else spelling
                with self.subTest(build=build, spelling=spelling):
                    self.assertRegex(
                        run(code.replace(given, f'"{spelling}": true'), build),
                        r"^\W*dropped\W*$" if spelling == right else f"^Refused: .*{name}",
                    )

    def test_a_loop_of_plans_stays_small_in_wasm(self):
        code = self.example_with("From JavaScript", "js", "round < 5000")
        kilobytes = run(code + "console.log(process.resourceUsage().maxRSS);", "wasm").split()[-1]
        self.assertLess(int(kilobytes) * 1024, 100_000_000)


if __name__ == "__main__":
    if NODE:
        unittest.main()
    else:
        Path(os.environ["SKIP_FILE"]).write_text("it needs Node.js")
