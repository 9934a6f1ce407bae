#!/usr/bin/env python3
"""Runs the built server at its largest size, with real sockets, files and SMTP.

It expects an empty folder, the program's path in PROGRAM, and a free port in PORT.
"""
import datetime
import email.policy
import http.client
import json
import os
import queue
import socketserver
import subprocess
import threading
import time
from concurrent.futures import ThreadPoolExecutor

PORT = int(os.environ["PORT"])
PASSWORD = "a long password"
LARGEST = 2**53 - 1
USERS = [f"{i:064}" for i in range(10_000)]
SERVERS = [f"{i:064}" for i in range(100)]
inbox = queue.Queue()


class Relay(socketserver.StreamRequestHandler):
    def handle(self):
        self.wfile.write(b"220 relay\r\n")
        for line in self.rfile:
            if line.startswith(b"DATA"):
                self.wfile.write(b"354 go on\r\n")
                message = b"".join(iter(self.rfile.readline, b".\r\n"))
                inbox.put(email.message_from_bytes(message, policy=email.policy.default))
            self.wfile.write(b"221 bye\r\n" if line.startswith(b"QUIT") else b"250 ok\r\n")


def start(relay, **more_settings):
    settings = {
        "ADMIN_NAME": "root",
        "ADMIN_PASSWORD": PASSWORD,
        "MAIL_FROM": "quotas@lab.example",
        "SMTP": f"127.0.0.1:{relay.server_address[1]}",
    }
    server = subprocess.Popen(
        [os.environ["PROGRAM"]],
        env=os.environ | settings | more_settings,
        stdout=subprocess.PIPE,
        stderr=open("server.log", "a"),
    )
    assert server.stdout.readline(), open("server.log").read()[-2000:]
    return server


def call(token, method, path, body=None, status=200):
    headers = {"content-type": "application/json"}
    if token:
        headers["authorization"] = f"Bearer {token}"
    connection = http.client.HTTPConnection("127.0.0.1", PORT, timeout=60)
    connection.request(method, path, body and json.dumps(body), headers)
    response = connection.getresponse()
    text = response.read()
    connection.close()
    assert response.status == status, (method, path, response.status, text[:500])
    return text and json.loads(text)


def report(key, bytes_each, users=USERS):
    now = datetime.datetime.now(datetime.timezone.utc).isoformat()
    body = {"measured_at": now, "used_bytes": dict.fromkeys(users, bytes_each)}
    return call(key, "POST", "/reports", body)["decisions"]


def report_complete(key, bytes_each, names):
    now = datetime.datetime.now(datetime.timezone.utc).isoformat()
    body = {"measured_at": now, "used_bytes": dict.fromkeys(names, bytes_each), "complete": True}
    return call(key, "POST", "/reports", body)


def log_in(name):
    return call(None, "POST", "/login", {"name": name, "password": PASSWORD})["token"]


def invite(admin, name):
    return call(admin, "POST", f"/users/{name}/invitation", status=201)["code"]


def confirm_address(admin, name):
    code = invite(admin, name)
    call(None, "POST", "/join", {"code": code, "password": PASSWORD}, status=204)
    user = log_in(name)
    call(user, "POST", "/me/address/code", {"email": "ann@lab.example"}, status=202)
    code = inbox.get(timeout=30).get_content().splitlines()[2]
    call(user, "PUT", "/me/address", {"email": "ann@lab.example", "code": code})


def all_usages(admin):
    cursor = ""
    while cursor is not None:
        page = call(admin, "GET", f"/users?limit=200&from={cursor}")
        yield from (user["used_bytes"] for user in page["users"])
        cursor = page["next"]


def timed(name, step):
    began = time.monotonic()
    result = step()
    print(f"{name}: {time.monotonic() - began:.2f} s")
    return result


def main():
    relay = socketserver.ThreadingTCPServer(("127.0.0.1", 0), Relay)
    relay.daemon_threads = True
    threading.Thread(target=relay.serve_forever, daemon=True).start()
    server = start(relay, SMTP_TLS="false")
    try:
        admin = log_in("root")
        limits = {"rearm_bytes": 8 << 30, "soft_bytes": 10 << 30, "hard_bytes": 12 << 30}
        with ThreadPoolExecutor(16) as pool:
            list(pool.map(lambda user: call(admin, "PUT", f"/users/{user}", limits, 201), USERS))
        call(admin, "PUT", "/users/one-more", limits, status=409)
        confirm_address(admin, USERS[0])
        with ThreadPoolExecutor(16) as pool:
            list(pool.map(lambda user: invite(admin, user), USERS[1:]))

        login = {"password": PASSWORD}
        keys = [call(admin, "POST", f"/servers/{name}/keys", login, 201)["key"] for name in SERVERS]
        call(admin, "POST", "/servers/one-more/keys", login, status=409)

        decisions = report(keys[0], 11 << 30)
        assert [each["standing"] for each in decisions] == ["in_grace"] * len(USERS)
        warning = inbox.get(timeout=30)
        assert "11.0 GiB" in warning.get_content() and "ann@lab.example" in warning["to"]
        print(warning.get_content())

        for key in keys[1:]:
            report(key, LARGEST)
        timed("the largest report", lambda: report(keys[0], LARGEST))

        receipt = timed("a full complete report", lambda: report_complete(keys[1], LARGEST, USERS))
        assert receipt["cleared"] == [] and len(receipt["decisions"]) == len(USERS)
        names = [f"{i:x}" for i in range(90_000)]  # a megabyte, and none of them a user's
        receipt = timed("clearing every user", lambda: report_complete(keys[1], 9, names))
        assert receipt["cleared"] == USERS and receipt["unknown"] == names
        assert [each["user"] for each in receipt["decisions"]] == USERS

        server.kill()
        server.wait()
        server = timed("a restart", lambda: start(relay, SMTP_TLS="false", ADMIN_NAME="pat"))
        former, admin = admin, log_in("pat")
        admins = timed("all admins", lambda: call(admin, "GET", "/admins"))["admins"]
        assert admins == [{"name": "pat"}, {"name": "root"}]
        timed("removing an admin", lambda: call(admin, "POST", "/admins/root/removal", login, 204))
        call(former, "GET", "/users", status=401)

        decisions = timed("all decisions", lambda: call(keys[0], "GET", "/decisions"))["decisions"]
        assert [each["may_write"] for each in decisions] == [False] * len(USERS)
        timed("retiring a server", lambda: call(admin, "DELETE", f"/servers/{SERVERS[0]}", status=204))
        usages = timed("all users", lambda: list(all_usages(admin)))
        assert usages == [98 * LARGEST] * len(USERS)  # One server was cleared, and one retired.
        assert inbox.empty()

        server.terminate()
        assert server.wait(60) == 0
    finally:
        server.kill()


if __name__ == "__main__":
    main()
