#!/usr/bin/env python3
# Runs README.md's build steps, word for word, against each kind of reply that they could get from
# the server or from a proxy in front of it. Only a verdict that says so may pass the build, or move
# the baseline.
import http.server, json, os, sys, threading
from readme_commands import build_step, main_branch_step, run, write_program

os.environ["KEY"] = "key"
write_program("handler h priority 1 { }")


class Stub(http.server.BaseHTTPRequestHandler):
    def do_POST(self):
        self.rfile.read(int(self.headers["content-length"]))
        self.answer(self.server.verdict)

    def do_PUT(self):
        body = self.rfile.read(int(self.headers["content-length"]))
        self.server.moves.append((self.path, json.loads(body)))
        self.answer(self.server.move)

    def answer(self, reply):
        if reply is None:
            return  # This hangs up.
        status, body = reply
        self.send_response(status)
        self.send_header("content-length", len(body))
        self.end_headers()
        self.wfile.write(body)


server = http.server.HTTPServer(("127.0.0.1", int(os.environ["PORT"])), Stub)
threading.Thread(target=server.serve_forever, daemon=True).start()

passes = [(201, b'{"id": "s1", "passed": true}'), (200, b'{"id": "s1", "passed": true}')]
failures = [
    (201, b'{"id": "s1", "passed": false}'),
    (200, b'{"id": "s1", "passed": false}'),
    (422, b'{"error": "unmatched_unmask"}'),
]
moved = (200, b'{"submission": "s1"}')
unmoved = [(404, b'{"error": "not_found"}'), (200, b'{"submission": "s0"}')]
no_answers = [
    (504, b"<html>Gateway Timeout</html>"),
    (200, b"<html>Sign in to the proxy</html>"),
    (200, b'{"id": "s1"}'),
    (200, b""),
    (502, b""),
    (301, b""),
    None,
]


def check(commands, verdict, move, should_pass, moves):
    server.verdict, server.move, server.moves = verdict, move, []
    build = run(commands)
    if (build.returncode == 0) != should_pass or server.moves != moves:
        sys.exit(f"for {verdict} and {move}, a step exited with {build.returncode} after {server.moves}")


move_to_s1 = [("/baselines/pump", {"submission": "s1"})]
for commands, moves in [(build_step, []), (main_branch_step, move_to_s1)]:
    for verdict in passes + failures + no_answers:
        # Each follows a build that passed, and left its result behind.
        check(commands, passes[0], moved, True, moves)
        check(commands, verdict, moved, verdict in passes, moves if verdict in passes else [])

for verdict in passes:
    for move in unmoved + no_answers:
        check(main_branch_step, verdict, move, False, move_to_s1)

check(main_branch_step, (200, b'{"passed": true}'), moved, False, [])
