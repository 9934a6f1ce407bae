"""What the scripts in this folder share. It isn't a test, so it has no #! line.

A script expects an empty folder, the built program's path in PROGRAM, and a free port in PORT.
"""
import datetime
import email.policy
import http.client
import json
import os
import queue
import socketserver
import subprocess
import threading
import time

PORT = int(os.environ["PORT"])
PASSWORD = "a long password"
USERS = [f"{i:064}" for i in range(10_000)]  # as many as there can be, with the longest names
inbox = queue.Queue()


def receive_mail(lines):
    """Reads the mail that follows DATA, and puts it in the inbox."""
    message = b"".join(iter(lines.readline, b".\r\n"))
    inbox.put(email.message_from_bytes(message, policy=email.policy.default))


class OpenRelay(socketserver.StreamRequestHandler):
    """Takes any mail, without TLS or a login."""

    def handle(self):
        self.wfile.write(b"220 relay\r\n")
        for line in self.rfile:
            if line.startswith(b"DATA"):
                self.wfile.write(b"354 go on\r\n")
                receive_mail(self.rfile)
            self.wfile.write(b"221 bye\r\n" if line.startswith(b"QUIT") else b"250 ok\r\n")


def start_relay(handler=OpenRelay):
    relay = socketserver.ThreadingTCPServer(("127.0.0.1", 0), handler)
    relay.daemon_threads = True
    threading.Thread(target=relay.serve_forever, daemon=True).start()
    return relay


def start_server(relay, **more_settings):
    settings = {
        "ADMIN_NAME": "root",
        "ADMIN_PASSWORD": PASSWORD,
        "MAIL_FROM": "quotas@lab.example",
        "SMTP": f"127.0.0.1:{relay.server_address[1]}",
    }
    server = subprocess.Popen(
        [os.environ["PROGRAM"]],
        env=os.environ | settings | more_settings,
        stdout=subprocess.PIPE,
        stderr=open("server.log", "a"),
    )
    assert server.stdout.readline(), open("server.log").read()[-2000:]
    return server


def call(token, method, path, body=None, status=200):
    headers = {"content-type": "application/json"}
    if token:
        headers["authorization"] = f"Bearer {token}"
    connection = http.client.HTTPConnection("127.0.0.1", PORT, timeout=60)
    connection.request(method, path, body and json.dumps(body), headers)
    response = connection.getresponse()
    text = response.read()
    connection.close()
    assert response.status == status, (method, path, response.status, text[:500])
    return text and json.loads(text)


def report(key, names, bytes_each, complete=False):
    now = datetime.datetime.now(datetime.timezone.utc).isoformat()
    body = {"measured_at": now, "used_bytes": dict.fromkeys(names, bytes_each)}
    if complete:
        body["complete"] = True
    return call(key, "POST", "/reports", body)


def add_key(admin, server):
    return call(admin, "POST", f"/servers/{server}/keys", {"password": PASSWORD}, 201)["key"]


def log_in(name):
    return call(None, "POST", "/login", {"name": name, "password": PASSWORD})["token"]


def invite(admin, name):
    return call(admin, "POST", f"/users/{name}/invitation", status=201)["code"]


def confirm_address(admin, name):
    code = invite(admin, name)
    call(None, "POST", "/join", {"code": code, "password": PASSWORD}, status=204)
    user = log_in(name)
    call(user, "POST", "/me/address/code", {"email": "ann@lab.example"}, status=202)
    code = inbox.get(timeout=30).get_content().splitlines()[2]
    call(user, "PUT", "/me/address", {"email": "ann@lab.example", "code": code})


def all_users(admin, plan=None):
    """Yields the view of every user, or of every user on that plan, a page at a time."""
    query = f"plan={plan}&limit=200" if plan else "limit=200"
    cursor = ""
    while cursor is not None:
        page = call(admin, "GET", f"/users?{query}&from={cursor}")
        yield from page["users"]
        cursor = page["next"]


def timed(name, step):
    began = time.monotonic()
    result = step()
    print(f"{name}: {time.monotonic() - began:.2f} s")
    return result
