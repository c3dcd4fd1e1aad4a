#!/usr/bin/env python3
# Runs README.md's commands against the built server, and checks what README.md says that they do.
import contextlib, json, os, pathlib, re, shutil, subprocess, sys, time
import urllib.error, urllib.request

if not (shutil.which("curl") and shutil.which("jq")):
    pathlib.Path(os.environ["SKIP_FILE"]).write_text("README.md's commands need curl and jq")
    sys.exit(0)

readme = (pathlib.Path(__file__).parent.parent / "README.md").read_text()
blocks = re.findall(r"```sh\n(.*?)```", readme, re.S)
[sign_up] = [block for block in blocks if "/join" in block]
[_, main_step] = [block for block in blocks if "pump.irq" in block]

racy = """variable count
handler timer priority 1 { call tick }
handler uart priority 2 { read count }
function tick { write count }
"""
fixed = racy.replace("call tick", "mask call tick unmask")
refused = "handler g priority 2 { unmask }\nhandler h priority 1 { call m30 }\nfunction m0 { mask }\n"
refused += "".join(f"function m{n} {{ call m{n - 1} call m{n - 1} }}\n" for n in range(1, 31))


def run(commands):
    return subprocess.run(["sh", "-c", commands], stdout=subprocess.PIPE, text=True, timeout=60)


def run_block_with(text):
    found = [block for block in blocks if text in block]
    assert len(found) == 1, f"README.md should have one block with `{text}`"
    return run(found[0]).returncode == 0


def back_up():
    time.sleep(1)  # A backup is named by the second.
    return run_block_with("tar -c")


def restore():
    return run_block_with("tar -x")


@contextlib.contextmanager
def server():
    with open("server.log", "w") as log:
        process = subprocess.Popen([os.environ["PROGRAM"]], stdout=subprocess.PIPE, stderr=log)
    try:
        assert process.stdout.readline().startswith(b"ready")
        yield
    finally:
        process.terminate()
        process.wait(60)


# Returns a session's token, and leaves a key in KEY.
def new_member(name):
    commands = sign_up.replace("http://127.0.0.1:8080", os.environ["URL"]).replace("ann", name)
    token, os.environ["KEY"] = run(commands + 'echo "$TOKEN" "$KEY"').stdout.split()
    return token


def call(method, path, body="", token=None):
    bearer = token or os.environ["KEY"]
    headers = {"authorization": f"Bearer {bearer}", "content-type": "application/json"}
    request = urllib.request.Request(os.environ["URL"] + path, body.encode() or None, headers)
    request.method = method
    try:
        reply = urllib.request.urlopen(request, timeout=60)
    except urllib.error.HTTPError as failure:
        reply = failure
    return reply.status, json.loads(reply.read() or "null")


def submit(commit, source):
    status, summary = call("POST", f"/submissions?project=pump&commit={commit}", source)
    assert status == 201, summary
    return summary["id"]


def accept(submission):
    assert call("PUT", "/baselines/pump", json.dumps({"submission": submission}))[0] == 200


def baseline():
    return call("GET", "/baselines/pump")[1]["submission"]


# Returns whether the step passed, and the reply that it got for the program.
def build_main(commit, source):
    os.makedirs("examples", exist_ok=True)
    pathlib.Path("examples/pump.irq").write_text(source)
    has_passed = run(main_step.replace("9f2c", commit)).returncode == 0
    return has_passed, json.loads(pathlib.Path("result.json").read_text())


def check_main_branch():
    new_member("ann")
    accept(submit("c1", racy))
    has_passed, fix = build_main("c2", fixed)
    assert has_passed

    has_passed, relapse = build_main("c3", racy)
    assert not has_passed and relapse["new_race_count"] == 1, "a race that was fixed came back"
    assert not build_main("c4", refused)[0]
    assert baseline() == fix["id"]

    # Rerunning an old commit doesn't take the baseline back to it.
    assert not build_main("c1", racy)[0]
    assert build_main("c2", fixed) == (True, fix) and baseline() == fix["id"]


def commits():
    return [summary["commit"] for summary in call("GET", "/submissions")[1]["submissions"]]


def check_backup():
    with server():
        token = new_member("bo")
        first = submit("c1", racy)
        accept(first)
    assert back_up()

    with server():
        accept(submit("c2", racy))
        assert call("DELETE", f"/submissions/{first}")[0] == 204
        [key] = call("GET", "/keys", token=token)[1]["keys"]
        assert call("DELETE", f"/keys/{key['id']}", token=token)[0] == 204
        assert call("GET", "/submissions")[0] == 401
    assert restore()

    # What was deleted or revoked is back, and what was saved is gone.
    with server():
        assert commits() == ["c1"] and baseline() == first
        [race] = call("GET", f"/submissions/{first}/races")[1]["races"]
        assert race["variable"] == "count"


def files_with(text, pattern):
    folder = pathlib.Path(os.environ.get("DATA", "data"))
    found = []
    for path in folder.glob(pattern):
        with contextlib.suppress(FileNotFoundError):  # The server may have just merged it.
            if text.encode() in path.read_bytes():
                found.append(path)
    return found


def flip_a_bit_of(text, pattern):
    for path in files_with(text, pattern):
        contents = bytearray(path.read_bytes())
        contents[contents.index(text.encode())] ^= 1
        path.write_bytes(contents)


def wait_until(is_true):
    deadline = time.monotonic() + 60
    while not is_true():
        assert time.monotonic() < deadline
        time.sleep(0.2)


def was_logged(text):
    return text in pathlib.Path("server.log").read_text()


def is_damaged(reply):
    return reply[0] == 500 and reply[1]["error"] == "damaged"


def check_damaged_program():
    # It takes this much for the store to move programs out of its journal.
    sources = [f"{racy}# program {n} {os.urandom(1_500_000).hex()}" for n in range(16)]
    with server():
        token = new_member("cy")
        ids = [submit(f"c{n}", source) for n, source in enumerate(sources)]
        accept(ids[1])
        # The file with program 1 is finished by the time that a later one is written.
        wait_until(lambda: files_with("# program 8 ", "store/*.table"))
    assert back_up()

    flip_a_bit_of("# program 1 ", "store/*.table")
    with server():
        assert len(commits()) == 16 and call("GET", f"/submissions/{ids[1]}")[0] == 200
        for page in ["reports", "races"]:
            assert is_damaged(call("GET", f"/submissions/{ids[1]}/{page}"))
            assert call("GET", f"/submissions/{ids[-1]}/{page}")[0] == 200
        wait_until(lambda: was_logged(".table is damaged"))
        assert urllib.request.urlopen(os.environ["URL"] + "/healthz").status == 200

        assert is_damaged(call("POST", "/submissions?project=pump", racy))
        assert call("DELETE", "/baselines/pump")[0] == 204
        submit("c16", racy)
        assert is_damaged(call("POST", "/submissions?project=pump&commit=c1", sources[1]))

        assert is_damaged(call("DELETE", f"/submissions/{ids[1]}"))
        assert call("DELETE", "/me", '{"password": "a long password"}', token)[0] == 204
        wait_until(lambda: was_logged("clean_up_removed is stuck"))
    assert files_with("# program 2 ", "store/*.table")

    # This brings back the account too.
    assert restore()
    with server():
        assert all(call("GET", f"/submissions/{id}/races")[0] == 200 for id in ids)


def check_damaged_journal():
    with server():
        new_member("di")
        submit("c1", racy + "# in the journal")
        submit("c2", racy)
    assert back_up()

    flip_a_bit_of("# in the journal", "state.*")
    refusal = subprocess.run([os.environ["PROGRAM"]], capture_output=True, text=True, timeout=60)
    assert refusal.returncode == 4 and "damaged" in refusal.stderr
    assert restore()
    with server():
        assert commits() == ["c2", "c1"]


def check_damaged_backup():
    newest = max(pathlib.Path("backups").iterdir())
    newest.write_bytes(newest.read_bytes()[:-100])
    assert not restore()
    with server():
        assert commits() == ["c2", "c1"]


with server():
    check_main_branch()
check_backup()
check_damaged_program()

os.environ["DATA"] = os.path.abspath("other data") + "/"
check_damaged_journal()
check_damaged_backup()
