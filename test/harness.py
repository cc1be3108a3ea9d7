"""What the scripts share. It runs two copies of the built server on one database, and calls them."""
import http.client
import json
import os
import shutil
import subprocess
import time

ADMIN = "an-admin-token-for-this-script"
PORTS = [int(os.environ["PORT"]), int(os.environ["PORT"]) + 1]
MAX_FACES, MAX_GAPS, MAX_KINDS = 1000, 500, 200


def call(token, method, path, body=None, copy=0):
    connection = http.client.HTTPConnection("127.0.0.1", PORTS[copy], timeout=60)
    headers = {"authorization": f"Bearer {token}", "content-type": "application/json"}
    connection.request(method, path, None if body is None else json.dumps(body), headers)
    reply = connection.getresponse()
    text = reply.read()
    connection.close()
    return reply.status, json.loads(text) if text.startswith(b"{") else None


def must(token, method, path, body=None):
    status, reply = call(token, method, path, body)
    assert 200 <= status < 300, (method, path, status, reply)
    return reply


def reply_and_seconds(token, method, path, body=None):
    began = time.monotonic()
    reply = must(token, method, path, body)
    return reply, time.monotonic() - began


def timed(token, method, path, body=None, limit=5):
    reply, seconds = reply_and_seconds(token, method, path, body)
    print(f"{seconds:.3f} s  {method} {path}")
    assert seconds < limit, (method, path, seconds)
    return reply


def hire(role):
    account = must(ADMIN, "POST", "/accounts", {"name": role, "role": role})
    return must(ADMIN, "POST", f"/accounts/{account['id']}/token")["token"]


def sql(statements):
    command = ["psql", "-Xq1", "-v", "ON_ERROR_STOP=1", "-f", "-", os.environ["DATABASE_URL"]]
    subprocess.run(command, input=statements, text=True, check=True)


def wait_until_up(copy):
    for _ in range(600):
        try:
            if call(ADMIN, "GET", "/healthz", copy=copy)[0] == 200:
                return
        except OSError:
            pass
        time.sleep(0.1)
    raise SystemExit("the server didn't start")


def serve(*scenes):
    """Calls each scene with a designer's token and an inspector's."""
    servers = [
        subprocess.Popen([os.environ["PROGRAM"]],
                         env={**os.environ, "PORT": str(port), "ADMIN_TOKEN": ADMIN})
        for port in PORTS
    ]
    try:
        for copy in range(len(PORTS)):
            wait_until_up(copy)
        designer, inspector = hire("designer"), hire("inspector")
        for scene in scenes:
            scene(designer, inspector)
    finally:
        for server in servers:
            server.terminate()
            server.wait()


def serve_with_psql(scene):
    if shutil.which("psql"):
        serve(scene)
    else:
        with open(os.environ["SKIP_FILE"], "w") as reason:
            reason.write("psql isn't on the PATH")
