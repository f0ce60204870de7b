#!/usr/bin/env python3
# The example in README.md prints just what README.md says that it does.
import re
from pathlib import Path
from textwrap import dedent

from harness import run

readme = (Path(__file__).parent.parent / "README.md").read_text(encoding="utf-8")
example = re.search(r"<<'END'\n(.*?)    END\n\nIt prints:\n\n(.*?)\n\n", readme, re.DOTALL)
script, shown = (dedent(block).splitlines() for block in example.groups())
assert run(script) == shown, "README.md's example prints something else"
