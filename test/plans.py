#!/usr/bin/env python3
"""Runs the built server with 10,000 users on one plan, and kills it as that plan changes.

This expects what run.py does.
"""
import datetime
import http.client
import socketserver
import threading
import time

from run import PASSWORD, USERS, Relay, call, log_in, report, start, timed

ROOMY = {"rearm_bytes": 80, "soft_bytes": 100, "hard_bytes": 200, "grace_seconds": 3600}
TIGHT = {"rearm_bytes": 30, "soft_bytes": 50, "hard_bytes": 120, "grace_seconds": 7200}
REARMING = ROOMY | {"rearm_bytes": 99}


def send_report(key, names):
    now = datetime.datetime.now(datetime.timezone.utc).isoformat()
    return call(key, "POST", "/reports", {"measured_at": now, "used_bytes": dict.fromkeys(names, 9)})


def students(admin):
    cursor = ""
    while cursor is not None:
        page = call(admin, "GET", f"/users?plan=student&limit=200&from={cursor}")
        yield from page["users"]
        cursor = page["next"]


def is_tight(admin):
    """Returns whether the plan is TIGHT, and checks that every user agrees with it."""
    limits = call(admin, "GET", "/plans")["plans"][-1]["limits"]
    assert limits in (ROOMY, TIGHT)
    tight = limits == TIGHT
    users = list(students(admin))
    assert [user["user"] for user in users] == USERS
    for user in users:
        assert user["limits"] == limits and (user["grace_deadline"] is not None) == tight, user
        assert user["standing"] == ("in_grace" if tight else "within_quota"), user
    return tight


def loosen(admin):
    for limits in (REARMING, ROOMY):
        call(admin, "PUT", "/plans/student", limits)


def tighten_and_kill(admin, server, delay):
    """Returns whether the change was acknowledged."""
    killer = threading.Timer(delay, server.kill)
    killer.start()
    try:
        call(admin, "PUT", "/plans/student", TIGHT)
        return True
    except (OSError, http.client.HTTPException):
        return False
    finally:
        killer.join()
        server.wait()


def main():
    relay = socketserver.ThreadingTCPServer(("127.0.0.1", 0), Relay)
    server = start(relay, SMTP_TLS="false")
    try:
        admin = log_in("root")
        key = call(admin, "POST", "/servers/fs1/keys", {"password": PASSWORD}, 201)["key"]
        for plan in [f"{i:064}" for i in range(99)] + ["student"]:
            call(admin, "PUT", f"/plans/{plan}", ROOMY, 201)
        left_out = [f"{i:063}x" for i in range(1_000)]
        default = {"plan": "student", "except": left_out}
        assert timed("the default", lambda: call(admin, "PUT", "/default-plan", default)) == default

        names = left_out + USERS[::-1] + ["one-more"]
        receipt = timed("adding every user", lambda: send_report(key, names))
        assert receipt["added"] == USERS and receipt["unknown"] == left_out + ["one-more"]
        assert receipt["no_room"] == ["one-more"]

        names = [f"{i * 7919 % 90_000:x}" for i in range(90_000)]
        receipt = timed("a megabyte of new names", lambda: send_report(key, names))
        assert receipt["added"] == [] and receipt["unknown"] == names
        assert receipt["no_room"] == sorted(names)

        timed("a full report", lambda: report(key, 90))
        preview = timed("a preview", lambda: call(admin, "POST", "/plans/student/preview", TIGHT))
        assert preview == {"users": 10_000, "would_start_grace": 10_000, "would_be_blocked": 0}
        assert not timed("listing them all", lambda: is_tight(admin))

        began = time.monotonic()
        changed = timed("changing the plan", lambda: call(admin, "PUT", "/plans/student", TIGHT))
        duration = time.monotonic() - began
        assert changed["users"] == 10_000 and is_tight(admin)

        for part in (0.2, 0.5, 0.7, 0.8, 0.9, 1, 2):
            loosen(admin)
            was_acknowledged = tighten_and_kill(admin, server, duration * part)
            server = start(relay, SMTP_TLS="false")
            was_saved = is_tight(admin)
            print(f"killed at {part:.0%}: saved {was_saved}, acknowledged {was_acknowledged}")
            assert was_saved or not was_acknowledged
    finally:
        server.kill()


if __name__ == "__main__":
    main()
