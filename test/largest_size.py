#!/usr/bin/env python3
"""Runs the built server at its largest size, with real sockets, files and SMTP."""
from concurrent.futures import ThreadPoolExecutor

from harness import (
    PASSWORD, USERS, add_key, all_users, call, confirm_address, inbox, invite, log_in, report,
    start_relay, start_server, timed,
)

LARGEST = 2**53 - 1
SERVERS = [f"{i:064}" for i in range(100)]


def main():
    relay = start_relay()
    server = start_server(relay, SMTP_TLS="false")
    try:
        admin = log_in("root")
        limits = {"rearm_bytes": 8 << 30, "soft_bytes": 10 << 30, "hard_bytes": 12 << 30}
        with ThreadPoolExecutor(16) as pool:
            list(pool.map(lambda user: call(admin, "PUT", f"/users/{user}", limits, 201), USERS))
        call(admin, "PUT", "/users/one-more", limits, status=409)
        confirm_address(admin, USERS[0])
        with ThreadPoolExecutor(16) as pool:
            list(pool.map(lambda user: invite(admin, user), USERS[1:]))

        login = {"password": PASSWORD}
        keys = [add_key(admin, name) for name in SERVERS]
        call(admin, "POST", "/servers/one-more/keys", login, status=409)

        decisions = report(keys[0], USERS, 11 << 30)["decisions"]
        assert [each["standing"] for each in decisions] == ["in_grace"] * len(USERS)
        warning = inbox.get(timeout=30)
        assert "11.0 GiB" in warning.get_content() and "ann@lab.example" in warning["to"]
        print(warning.get_content())

        for key in keys[1:]:
            report(key, USERS, LARGEST)
        timed("the largest report", lambda: report(keys[0], USERS, LARGEST))

        receipt = timed("a complete report", lambda: report(keys[1], USERS, LARGEST, complete=True))
        assert receipt["cleared"] == [] and len(receipt["decisions"]) == len(USERS)
        names = [f"{i:x}" for i in range(90_000)]  # a megabyte, and none of them a user's
        receipt = timed("clearing every user", lambda: report(keys[1], names, 9, complete=True))
        assert receipt["cleared"] == USERS and receipt["unknown"] == names
        assert [each["user"] for each in receipt["decisions"]] == USERS

        server.kill()
        server.wait()
        server = timed("a restart", lambda: start_server(relay, SMTP_TLS="false", ADMIN_NAME="pat"))
        former, admin = admin, log_in("pat")
        admins = timed("all admins", lambda: call(admin, "GET", "/admins"))["admins"]
        assert admins == [{"name": "pat"}, {"name": "root"}]
        timed("removing an admin", lambda: call(admin, "POST", "/admins/root/removal", login, 204))
        call(former, "GET", "/users", status=401)

        decisions = timed("all decisions", lambda: call(keys[0], "GET", "/decisions"))["decisions"]
        assert [each["may_write"] for each in decisions] == [False] * len(USERS)
        timed("removing a server", lambda: call(admin, "DELETE", f"/servers/{SERVERS[0]}", status=204))
        usages = timed("all users", lambda: [user["used_bytes"] for user in all_users(admin)])
        assert usages == [98 * LARGEST] * len(USERS)  # One server was cleared, and one removed.
        assert inbox.empty()

        server.terminate()
        assert server.wait(60) == 0
    finally:
        server.kill()


main()
