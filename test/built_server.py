# Starts the built server and calls it, for the scripts beside this file.
import contextlib, json, os, subprocess
import urllib.error, urllib.request
from readme_commands import run, sign_up

racy = """variable count
handler timer priority 1 { call tick }
handler uart priority 2 { read count }
function tick { write count }
"""


@contextlib.contextmanager
def server():
    with open("server.log", "w") as log:
        process = subprocess.Popen([os.environ["PROGRAM"]], stdout=subprocess.PIPE, stderr=log)
    try:
        assert process.stdout.readline().startswith(b"ready")
        yield
    finally:
        process.terminate()
        process.wait(60)


# Returns a session's token, and leaves a key in KEY.
def new_member(name):
    commands = sign_up.replace("ann", name)
    token, os.environ["KEY"] = run(commands + 'echo "$TOKEN" "$KEY"').stdout.split()
    return token


def call(method, path, body="", token=None):
    bearer = token or os.environ["KEY"]
    headers = {"authorization": f"Bearer {bearer}", "content-type": "application/json"}
    request = urllib.request.Request(os.environ["URL"] + path, body.encode() or None, headers)
    request.method = method
    try:
        reply = urllib.request.urlopen(request, timeout=60)
    except urllib.error.HTTPError as failure:
        reply = failure
    return reply.status, json.loads(reply.read() or "null")


def submit(commit, source):
    status, summary = call("POST", f"/submissions?project=pump&commit={commit}", source)
    assert status == 201, summary
    return summary["id"]


def accept(submission):
    assert call("PUT", "/baselines/pump", json.dumps({"submission": submission}))[0] == 200


def baseline():
    return call("GET", "/baselines/pump")[1]["submission"]
