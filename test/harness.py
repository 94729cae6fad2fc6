"""Starts the built program for a script, and calls it. Needs PROGRAM, PORT and DATABASE_URL."""
import contextlib, json, os, secrets, subprocess, time, urllib.error, urllib.request

ADMIN_TOKEN = secrets.token_hex(16)
PORT = int(os.environ["PORT"])


def call(token, path, body=None, port=PORT, method=None):
    """By default, sends a POST if there's a body, or else a GET. Returns the status and any JSON."""
    request = urllib.request.Request(
        f"http://127.0.0.1:{port}{path}",
        data=None if body is None else json.dumps(body).encode(),
        headers={"authorization": f"Bearer {token}", "content-type": "application/json"},
        method=method,
    )
    try:
        with urllib.request.urlopen(request, timeout=600) as reply:
            return reply.status, json.loads(reply.read() or "null")
    except urllib.error.HTTPError as refusal:
        return refusal.code, json.load(refusal)


def ok(token, path, body=None):
    status, reply = call(token, path, body)
    assert status in (200, 201), (path, status, reply)
    return reply


def timed(label, token, path, body=None):
    start = time.monotonic()
    reply = ok(token, path, body)
    print(f"{time.monotonic() - start:6.2f} s  {label}", flush=True)
    return reply


def hire(name, role):
    ok(ADMIN_TOKEN, "/accounts", {"name": name, "role": role})
    return ok(ADMIN_TOKEN, f"/accounts/{name}/token", {})["token"]


def sql(statement):
    """Adds in bulk what would take too long through the API. Needs psql."""
    subprocess.run(
        ["psql", "-q1", "-v", "ON_ERROR_STOP=1", "-f-", os.environ["DATABASE_URL"]],
        input=statement.encode(),
        check=True,
    )


def tolerances(features, limit=5, kind="percent"):
    return [{"feature": name, "limit": limit, "kind": kind} for name in features]


DROP_RULE = {"invalidated_by": ["case"], "tolerances": tolerances(["mass"])}


def changes_to(value, features):
    return [{"feature": name, "value": value} for name in features]


def add_line(engineer, names, changes_at=lambda at: changes_to(100, ["mass"])):
    """Adds a family in which each model is the child of the one before. By default, all weigh 100 g."""
    for at, (parent, name) in enumerate(zip([None] + names, names)):
        ok(engineer, "/variants", {"name": name, "parent": parent, "changes": changes_at(at)})


def add_line_in_bulk(engineer, size, base_changes):
    """Like add_line, but quicker. The models are M0, M1 and so on, and only M0 has any changes."""
    ok(engineer, "/variants", {"name": "M0", "changes": base_changes})
    sql(f"""insert into variant select 'M' || at, 'M0', at, 'M' || at - 1, recorded_by
            from variant, generate_series(1, {size - 1}) at where name = 'M0' order by at""")


def add_failures(rows):
    """Adds failures that block no approval. The database's check of that takes 10 ms for each."""
    sql(f"""alter table failure disable trigger failure_blocks_no_approval;
            insert into failure {rows};
            alter table failure enable trigger failure_blocks_no_approval""")


@contextlib.contextmanager
def server(port=PORT):
    settings = {**os.environ, "ADMIN_TOKEN": ADMIN_TOKEN, "PORT": str(port)}
    process = subprocess.Popen([os.environ["PROGRAM"]], env=settings)
    try:
        deadline = time.monotonic() + 60
        while not is_ready(port):
            assert process.poll() is None and time.monotonic() < deadline, "it didn't start"
            time.sleep(0.1)
        yield
    finally:
        process.terminate()
        process.wait()


def is_ready(port):
    try:
        urllib.request.urlopen(f"http://127.0.0.1:{port}/healthz", timeout=5).close()
        return True
    except OSError:
        return False
