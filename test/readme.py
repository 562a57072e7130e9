#!/usr/bin/env python3
"""Runs README.md's examples in order, and compares what they print with what it shows."""
import os
import re
import shutil
import subprocess
from pathlib import Path

PROJECT = Path(__file__).resolve().parent.parent
readme = (PROJECT / "README.md").read_text()
shutil.copytree(PROJECT / "example", "example")
os.symlink(os.environ["PROGRAM"], "thin")

# An example is an indented line that starts with $, and the lines under it up to the next one.
examples = re.findall(r"^    \$ (.*)\n((?:    (?!\$ ).*\n|\n)*)", readme, re.MULTILINE)
assert examples and len(examples) == readme.count("    $ ")
for command, block in examples:
    shown = re.sub(r"^    ", "", block, flags=re.MULTILINE).rstrip() + "\n"
    done = subprocess.run(command, shell=True, capture_output=True, text=True)
    printed = done.stdout + done.stderr
    assert done.returncode == (1 if "is outside the table" in shown else 0), (command, printed)
    if shown.endswith("...\n"):
        assert printed.startswith(shown.removesuffix("...\n")), (command, printed)
    else:
        assert printed == shown, (command, printed)

if shutil.which("cc"):
    sample = re.search(r"```c\n(.*?)```", readme, re.DOTALL)[1]
    flow = re.search(r"\*flow is (\d+)", sample)[1]
    main = f"int main(void) {{ int32_t flow; return flow_now(&flow) != 0 || flow != {flow}; }}\n"
    Path("sample.c").write_text(sample + main)
    subprocess.run(["cc", "-std=c99", "sample.c", "-o", "sample"], check=True)
    subprocess.run(["./sample"], check=True)
else:
    Path(os.environ["SKIP_FILE"]).write_text("there's no C compiler for README.md's C sample")
