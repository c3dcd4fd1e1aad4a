#!/usr/bin/env python3
# Runs README.md's build step, word for word, against each kind of reply that it could get from the
# server or from a proxy in front of it. Only a verdict that says so may pass the build.
import http.server, os, pathlib, re, shutil, subprocess, sys, threading

if not (shutil.which("curl") and shutil.which("jq")):
    pathlib.Path(os.environ["SKIP_FILE"]).write_text("the build step needs curl and jq")
    sys.exit(0)

readme = (pathlib.Path(__file__).parent.parent / "README.md").read_text()
[step] = [block for block in re.findall(r"```sh\n(.*?)```", readme, re.S) if "pump.irq" in block]
os.mkdir("examples")
pathlib.Path("examples/pump.irq").write_text("handler h priority 1 { }")


class Stub(http.server.BaseHTTPRequestHandler):
    def do_POST(self):
        self.rfile.read(int(self.headers["content-length"]))
        status, body = self.server.reply
        self.send_response(status)
        self.send_header("content-length", len(body))
        self.end_headers()
        self.wfile.write(body)


server = http.server.HTTPServer(("127.0.0.1", int(os.environ["PORT"])), Stub)
threading.Thread(target=server.serve_forever, daemon=True).start()

passed = (201, b'{"passed": true}')
passed_before = (200, b'{"passed": true}')
others = [
    passed_before,
    (201, b'{"passed": false}'),
    (200, b'{"passed": false}'),
    (422, b'{"error": "unmatched_unmask"}'),
    (504, b"<html>Gateway Timeout</html>"),
    (502, b""),
    (301, b""),
]

for other in others:
    # Each follows a build that passed, and left its result behind.
    for server.reply in [passed, other]:
        build = subprocess.run(["sh", "-c", step], env={**os.environ, "KEY": "key"}, timeout=60)
        if (build.returncode == 0) != (server.reply in [passed, passed_before]):
            sys.exit(f"the build step exited with {build.returncode} for {server.reply}")
