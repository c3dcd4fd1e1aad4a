#!/usr/bin/env python3
# Checks that README.md's first example runs as shown, and prints what README.md says that it does.
import json, os, shutil
from readme_commands import blocks_under, first_example, project, run

[program] = blocks_under("A first example", "irq")
assert program == (project / "examples/pump.irq").read_text()
shutil.copytree(project / "examples", "examples")

# The server is already built.
os.mkdir("tmp")
os.symlink(os.environ["PROGRAM"], "tmp/main")
commands = "".join(first_example).removeprefix("stet build\n")

# The server prints a line when it's ready, and then jq prints each reply.
ready, *lines = run(commands + "wait").stdout.splitlines(keepends=True)
assert ready.startswith("ready")
end = lines.index("}\n") + 1
verdict, page = json.loads("".join(lines[:end])), json.loads("".join(lines[end:]))

shown_verdict, shown_page = map(json.loads, blocks_under("A first example", "json"))
assert verdict == shown_verdict | {key: verdict[key] for key in ["id", "submitted_at"]}
assert page == shown_page
