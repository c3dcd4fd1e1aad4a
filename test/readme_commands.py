# README.md's commands, for the scripts beside this file to run word for word. A script that imports
# this is skipped on a machine that can't run them.
import os, pathlib, re, shutil, subprocess, sys

if not (shutil.which("curl") and shutil.which("jq")):
    pathlib.Path(os.environ["SKIP_FILE"]).write_text("README.md's commands need curl and jq")
    sys.exit(0)

project = pathlib.Path(__file__).resolve().parent.parent
readme = (project / "README.md").read_text()


# The blocks of code between this heading and the next, of any level.
def blocks_under(heading, language="sh"):
    [section] = re.findall(rf"^##+ {heading}\n(.*?)(?=^##+ |\Z)", readme, re.S | re.M)
    return re.findall(rf"```{language}\n(.*?)```", section, re.S)


first_example = blocks_under("A first example")
[sign_up] = [block for block in first_example if "/join" in block]
[build_step] = blocks_under("In a build script")
[main_branch_step] = blocks_under("On the main branch")
[backup_step] = blocks_under("Taking a backup")
[restore_step] = blocks_under("Restoring one")


def run(commands):
    commands = commands.replace("http://127.0.0.1:8080", os.environ["URL"])
    return subprocess.run(["sh", "-c", commands], stdout=subprocess.PIPE, text=True, timeout=60)


# Makes this the program that the build steps submit.
def write_program(source):
    os.makedirs("examples", exist_ok=True)
    pathlib.Path("examples/pump.irq").write_text(source)
