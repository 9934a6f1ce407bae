#!/usr/bin/env python3
"""Runs the built server with 10,000 users on one plan, and kills it as that plan changes."""
import http.client
import threading
import time

from harness import USERS, add_key, all_users, call, log_in, report, start_relay, start_server, timed

ROOMY = {"rearm_bytes": 80, "soft_bytes": 100, "hard_bytes": 200, "grace_seconds": 3600}
TIGHT = {"rearm_bytes": 30, "soft_bytes": 50, "hard_bytes": 120, "grace_seconds": 7200}
REARMING = ROOMY | {"rearm_bytes": 99}


def is_tight(admin):
    """Returns whether the plan is TIGHT, and checks that every user agrees with it."""
    limits = call(admin, "GET", "/plans")["plans"][-1]["limits"]
    assert limits in (ROOMY, TIGHT)
    tight = limits == TIGHT
    users = list(all_users(admin, plan="student"))
    assert [user["user"] for user in users] == USERS
    for user in users:
        assert user["limits"] == limits and (user["grace_deadline"] is not None) == tight, user
        assert user["standing"] == ("in_grace" if tight else "within_quota"), user
    return tight


def loosen(admin):
    for limits in (REARMING, ROOMY):
        call(admin, "PUT", "/plans/student", limits)


def tighten_and_kill(admin, server, delay):
    """Returns whether the change was acknowledged."""
    killer = threading.Timer(delay, server.kill)
    killer.start()
    try:
        call(admin, "PUT", "/plans/student", TIGHT)
        return True
    except (OSError, http.client.HTTPException):
        return False
    finally:
        killer.join()
        server.wait()


def main():
    relay = start_relay()
    server = start_server(relay, SMTP_TLS="false")
    try:
        admin = log_in("root")
        key = add_key(admin, "fs1")
        for plan in [f"{i:064}" for i in range(99)] + ["student"]:
            call(admin, "PUT", f"/plans/{plan}", ROOMY, 201)
        left_out = [f"{i:063}x" for i in range(1_000)]
        default = {"plan": "student", "except": left_out}
        assert timed("the default", lambda: call(admin, "PUT", "/default-plan", default)) == default

        names = left_out + USERS[::-1] + ["one-more"]
        receipt = timed("adding every user", lambda: report(key, names, 9))
        assert receipt["added"] == USERS and receipt["unknown"] == left_out + ["one-more"]
        assert receipt["no_room"] == ["one-more"]

        names = [f"{i * 7919 % 90_000:x}" for i in range(90_000)]
        receipt = timed("a megabyte of new names", lambda: report(key, names, 9))
        assert receipt["added"] == [] and receipt["unknown"] == names
        assert receipt["no_room"] == sorted(names)

        timed("a full report", lambda: report(key, USERS, 90))
        preview = timed("a preview", lambda: call(admin, "POST", "/plans/student/preview", TIGHT))
        assert preview == {"users": 10_000, "would_start_grace": 10_000, "would_be_blocked": 0}
        assert not timed("listing them all", lambda: is_tight(admin))

        began = time.monotonic()
        changed = timed("changing the plan", lambda: call(admin, "PUT", "/plans/student", TIGHT))
        duration = time.monotonic() - began
        assert changed["users"] == 10_000 and is_tight(admin)

        for part in (0.2, 0.5, 0.7, 0.8, 0.9, 1, 2):
            loosen(admin)
            was_acknowledged = tighten_and_kill(admin, server, duration * part)
            server = start_server(relay, SMTP_TLS="false")
            was_saved = is_tight(admin)
            print(f"killed at {part:.0%}: saved {was_saved}, acknowledged {was_acknowledged}")
            assert was_saved or not was_acknowledged
    finally:
        server.kill()


main()
