#!/usr/bin/env python3
# Checks against the built server that README.md's step for the main branch keeps a fixed race from
# coming back.
import json, pathlib
from built_server import accept, baseline, new_member, racy, server, submit
from readme_commands import main_branch_step, run, write_program

fixed = racy.replace("call tick", "mask call tick unmask")
refused = "handler g priority 2 { unmask }\nhandler h priority 1 { call m30 }\nfunction m0 { mask }\n"
refused += "".join(f"function m{n} {{ call m{n - 1} call m{n - 1} }}\n" for n in range(1, 31))


# Returns whether the step passed, and the reply that it got for the program.
def build_main(commit, source):
    write_program(source)
    has_passed = run(main_branch_step.replace("9f2c", commit)).returncode == 0
    return has_passed, json.loads(pathlib.Path("result.json").read_text())


with server():
    new_member("ann")
    accept(submit("c1", racy))
    has_passed, fix = build_main("c2", fixed)
    assert has_passed

    has_passed, relapse = build_main("c3", racy)
    assert not has_passed and relapse["new_race_count"] == 1, "a race that was fixed came back"
    assert not build_main("c4", refused)[0]
    assert baseline() == fix["id"]

    # Rerunning an old commit doesn't take the baseline back to it.
    assert not build_main("c1", racy)[0]
    assert build_main("c2", fixed) == (True, fix) and baseline() == fix["id"]
