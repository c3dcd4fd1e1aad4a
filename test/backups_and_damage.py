#!/usr/bin/env python3
# Checks against the built server that README.md's backup and restore work, and that damaged data
# does what README.md says.
import contextlib, os, pathlib, subprocess, time
import urllib.request
from built_server import accept, baseline, call, new_member, racy, server, submit
from readme_commands import backup_step, restore_step, run


def back_up():
    time.sleep(1)  # A backup is named by the second.
    return run(backup_step).returncode == 0


def restore():
    return run(restore_step).returncode == 0


def commits():
    return [summary["commit"] for summary in call("GET", "/submissions")[1]["submissions"]]


def check_backup():
    with server():
        token = new_member("bo")
        first = submit("c1", racy)
        accept(first)
    assert back_up()

    with server():
        accept(submit("c2", racy))
        assert call("DELETE", f"/submissions/{first}")[0] == 204
        [key] = call("GET", "/keys", token=token)[1]["keys"]
        assert call("DELETE", f"/keys/{key['id']}", token=token)[0] == 204
        assert call("GET", "/submissions")[0] == 401
    assert restore()

    # What was deleted or revoked is back, and what was saved is gone.
    with server():
        assert commits() == ["c1"] and baseline() == first
        [race] = call("GET", f"/submissions/{first}/races")[1]["races"]
        assert race["variable"] == "count"


def files_with(text, pattern):
    folder = pathlib.Path(os.environ.get("DATA", "data"))
    found = []
    for path in folder.glob(pattern):
        with contextlib.suppress(FileNotFoundError):  # The server may have just merged it.
            if text.encode() in path.read_bytes():
                found.append(path)
    return found


def flip_a_bit_of(text, pattern):
    for path in files_with(text, pattern):
        contents = bytearray(path.read_bytes())
        contents[contents.index(text.encode())] ^= 1
        path.write_bytes(contents)


def wait_until(is_true):
    deadline = time.monotonic() + 60
    while not is_true():
        assert time.monotonic() < deadline
        time.sleep(0.2)


def was_logged(text):
    return text in pathlib.Path("server.log").read_text()


def is_damaged(reply):
    return reply[0] == 500 and reply[1]["error"] == "damaged"


def check_damaged_program():
    # It takes this much for the store to move programs out of its journal.
    sources = [f"{racy}# program {n} {os.urandom(1_500_000).hex()}" for n in range(16)]
    with server():
        token = new_member("cy")
        ids = [submit(f"c{n}", source) for n, source in enumerate(sources)]
        accept(ids[1])
        # The file with program 1 is finished by the time that a later one is written.
        wait_until(lambda: files_with("# program 8 ", "store/*.table"))
    assert back_up()

    flip_a_bit_of("# program 1 ", "store/*.table")
    with server():
        assert len(commits()) == 16 and call("GET", f"/submissions/{ids[1]}")[0] == 200
        for page in ["reports", "races"]:
            assert is_damaged(call("GET", f"/submissions/{ids[1]}/{page}"))
            assert call("GET", f"/submissions/{ids[-1]}/{page}")[0] == 200
        wait_until(lambda: was_logged(".table is damaged"))
        assert urllib.request.urlopen(os.environ["URL"] + "/healthz").status == 200

        assert is_damaged(call("POST", "/submissions?project=pump", racy))
        assert call("DELETE", "/baselines/pump")[0] == 204
        submit("c16", racy)
        assert is_damaged(call("POST", "/submissions?project=pump&commit=c1", sources[1]))

        assert is_damaged(call("DELETE", f"/submissions/{ids[1]}"))
        assert call("DELETE", "/me", '{"password": "a long password"}', token)[0] == 204
        wait_until(lambda: was_logged("clean_up_removed is stuck"))
    assert files_with("# program 2 ", "store/*.table")

    # This brings back the account too.
    assert restore()
    with server():
        assert all(call("GET", f"/submissions/{id}/races")[0] == 200 for id in ids)


def check_damaged_journal():
    with server():
        new_member("di")
        submit("c1", racy + "# in the journal")
        submit("c2", racy)
    assert back_up()

    flip_a_bit_of("# in the journal", "state.*")
    refusal = subprocess.run([os.environ["PROGRAM"]], capture_output=True, text=True, timeout=60)
    assert refusal.returncode == 4 and "damaged" in refusal.stderr
    assert restore()
    with server():
        assert commits() == ["c2", "c1"]


def check_damaged_backup():
    with server():
        new_member("eve")
        submit("c1", racy)
    assert back_up()

    with server():
        submit("c2", racy)
    assert back_up()

    # The restore fails and leaves the data alone. It doesn't fall back on the older backup.
    newest = max(pathlib.Path("backups").iterdir())
    newest.write_bytes(newest.read_bytes()[:-100])
    assert not restore()
    with server():
        assert commits() == ["c2", "c1"]


# Runs a check in an empty folder, so that it can't rely on another's data or backups.
def run_alone(check, data=None):
    os.mkdir(check.__name__)
    os.chdir(check.__name__)
    os.environ.pop("DATA", None)
    if data:
        os.environ["DATA"] = os.path.abspath(data) + "/"
    check()
    os.chdir("..")


run_alone(check_backup)
run_alone(check_damaged_program)
run_alone(check_damaged_journal, data="other data")
run_alone(check_damaged_backup, data="other data")
