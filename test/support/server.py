"""Starts copies of the built server for a script, and calls them."""
import contextlib
import datetime
import http.client
import json
import os
import subprocess
import time

TOKEN = "the-admin-token-for-scripts"
PORT = int(os.environ["PORT"])
ITEMS = ["vials", "syringes", "diluents", "mixing_syringes"]
TODAY = (datetime.datetime.now(datetime.timezone.utc) + datetime.timedelta(hours=2)).date()


def day(offset):
    """Returns a date, counting from today in Rwanda. The database's current_date may differ."""
    return TODAY + datetime.timedelta(days=offset)


def call(method, path, body=None, port=PORT):
    """Calls as a manager, and returns the status and the reply's JSON."""
    with contextlib.closing(http.client.HTTPConnection("127.0.0.1", port, timeout=120)) as link:
        headers = {"authorization": f"Bearer {TOKEN}", "content-type": "application/json"}
        link.request(method, path, None if body is None else json.dumps(body), headers)
        reply = link.getresponse()
        return reply.status, json.loads(reply.read() or "null")


def must(method, path, body=None, port=PORT):
    status, reply = call(method, path, body, port)
    assert 200 <= status < 300, (method, path, status, reply)
    return reply


def sql(statement):
    command = ["psql", os.environ["DATABASE_URL"], "-XAtq", "-v", "ON_ERROR_STOP=1", "-c", statement]
    return subprocess.check_output(command, text=True).strip()


def timed(method, path, body=None):
    began = time.monotonic()
    reply = must(method, path, body)
    print(f"{method} {path}: {time.monotonic() - began:.1f} s")
    return reply


def load(statements):
    """Adds rows that have no receipts behind them, without the check that the books add up."""
    def set_triggers(verb):
        for table in ["stock", "entry", "report"]:
            sql(f"alter table {table} {verb} trigger user")

    set_triggers("disable")
    sql(statements)
    set_triggers("enable")


@contextlib.contextmanager
def running(port=PORT):
    settings = {**os.environ, "ADMIN_TOKEN": TOKEN, "PORT": str(port)}
    with open(f"server-{port}.log", "w") as log:
        server = subprocess.Popen([os.environ["PROGRAM"]], env=settings, stdout=log, stderr=log)
    try:
        deadline = time.monotonic() + 60
        while True:
            try:
                must("GET", "/vaccines", port=port)
                break
            except ConnectionError:
                assert server.poll() is None and time.monotonic() < deadline, "it didn't start"
                time.sleep(0.1)
        yield server
    except BaseException:
        with open(f"server-{port}.log") as log:
            print("".join([line for line in log if "audit" not in line][-20:]))
        raise
    finally:
        server.terminate()
        server.wait()
