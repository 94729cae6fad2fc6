"""Starts the built program for a script, and calls it. Needs PROGRAM, PORT and DATABASE_URL."""
import contextlib, json, os, secrets, subprocess, time, urllib.error, urllib.request

ADMIN_TOKEN = secrets.token_hex(16)
PORT = int(os.environ["PORT"])


def call(token, path, body=None, port=PORT):
    """Sends a POST if there's a body, or else a GET. Returns the status and the reply's JSON."""
    request = urllib.request.Request(
        f"http://127.0.0.1:{port}{path}",
        data=None if body is None else json.dumps(body).encode(),
        headers={"authorization": f"Bearer {token}", "content-type": "application/json"},
    )
    try:
        with urllib.request.urlopen(request, timeout=600) as reply:
            return reply.status, json.load(reply)
    except urllib.error.HTTPError as refusal:
        return refusal.code, json.load(refusal)


def ok(token, path, body=None):
    status, reply = call(token, path, body)
    assert status in (200, 201), (path, status, reply)
    return reply


def hire(name, role):
    ok(ADMIN_TOKEN, "/accounts", {"name": name, "role": role})
    return ok(ADMIN_TOKEN, f"/accounts/{name}/token", {})["token"]


def sql(statement):
    """Adds in bulk what would take too long through the API. Needs psql."""
    subprocess.run(
        ["psql", "-q1", "-v", "ON_ERROR_STOP=1", "-f-", os.environ["DATABASE_URL"]],
        input=statement.encode(),
        check=True,
    )


@contextlib.contextmanager
def server(port=PORT):
    settings = {**os.environ, "ADMIN_TOKEN": ADMIN_TOKEN, "PORT": str(port)}
    process = subprocess.Popen([os.environ["PROGRAM"]], env=settings)
    try:
        deadline = time.monotonic() + 60
        while not is_ready(port):
            assert process.poll() is None and time.monotonic() < deadline, "it didn't start"
            time.sleep(0.1)
        yield
    finally:
        process.terminate()
        process.wait()


def is_ready(port):
    try:
        urllib.request.urlopen(f"http://127.0.0.1:{port}/healthz", timeout=5).close()
        return True
    except OSError:
        return False
