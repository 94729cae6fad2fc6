"""Starts the built program for a script, and calls it. Needs PROGRAM, PORT and DATABASE_URL."""
import contextlib, json, os, secrets, subprocess, time, urllib.error, urllib.request

ADMIN_TOKEN = secrets.token_hex(16)
PORT = int(os.environ["PORT"])


def call(token, path, body=None, port=PORT, method=None):
    """By default, sends a POST if there's a body, or else a GET. Returns the status and any JSON."""
    request = urllib.request.Request(
        f"http://127.0.0.1:{port}{path}",
        data=None if body is None else json.dumps(body).encode(),
        headers={"authorization": f"Bearer {token}", "content-type": "application/json"},
        method=method,
    )
    try:
        with urllib.request.urlopen(request, timeout=600) as reply:
            return reply.status, json.loads(reply.read() or "null")
    except urllib.error.HTTPError as refusal:
        return refusal.code, json.load(refusal)


def ok(token, path, body=None):
    status, reply = call(token, path, body)
    assert status in (200, 201), (path, status, reply)
    return reply


def timed(label, token, path, body=None):
    start = time.monotonic()
    reply = ok(token, path, body)
    print(f"{time.monotonic() - start:6.2f} s  {label}", flush=True)
    return reply


def hire(name, role):
    ok(ADMIN_TOKEN, "/accounts", {"name": name, "role": role})
    return ok(ADMIN_TOKEN, f"/accounts/{name}/token", {})["token"]


def sql(statement):
    """Adds in bulk what would take too long through the API. Needs psql."""
    subprocess.run(
        ["psql", "-q1", "-v", "ON_ERROR_STOP=1", "-f-", os.environ["DATABASE_URL"]],
        input=statement.encode(),
        check=True,
    )


def add_failures(rows):
    """Adds failures that block no approval. The database's check of that takes 10 ms for each."""
    sql(f"""alter table failure disable trigger failure_blocks_no_approval;
            insert into failure {rows};
            alter table failure enable trigger failure_blocks_no_approval""")


@contextlib.contextmanager
def server(port=PORT):
    settings = {**os.environ, "ADMIN_TOKEN": ADMIN_TOKEN, "PORT": str(port)}
    process = subprocess.Popen([os.environ["PROGRAM"]], env=settings)
    try:
        deadline = time.monotonic() + 60
        while not is_ready(port):
            assert process.poll() is None and time.monotonic() < deadline, "it didn't start"
            time.sleep(0.1)
        yield
    finally:
        process.terminate()
        process.wait()


def is_ready(port):
    try:
        urllib.request.urlopen(f"http://127.0.0.1:{port}/healthz", timeout=5).close()
        return True
    except OSError:
        return False
