#!/usr/bin/env python3
"""Runs the built server against a relay that takes mail only after TLS and a login.

A scene can't show this, since its relay takes any password, or none. This needs the openssl command.
"""
import base64
import os
import socketserver
import ssl
import subprocess
import time

from harness import (
    add_key, call, confirm_address, inbox, log_in, receive_mail, report, start_relay, start_server,
)

USER, SECRET = "quotas", "the relay's password"
refused = []  # the commands that came without TLS, or without the right login


class LoginRelay(socketserver.BaseRequestHandler):
    def handle(self):
        self.has_tls = self.has_login = False
        self.lines = self.request.makefile("rb")
        self.say("220 relay")
        while line := self.lines.readline():
            self.say(self.answer(*line.decode().split()))
            if line.startswith(b"STARTTLS"):
                self.request = self.server.tls.wrap_socket(self.request, server_side=True)
                self.lines = self.request.makefile("rb")
                self.has_tls = True

    def say(self, reply):
        self.request.sendall(f"{reply}\r\n".encode())

    def answer(self, command, *words):
        if command == "EHLO":
            return "250-relay\r\n250 " + ("AUTH PLAIN" if self.has_tls else "STARTTLS")
        if command == "STARTTLS":
            return "220 go on"
        if command == "QUIT":
            return "221 bye"
        if command == "AUTH" and self.has_tls:
            self.has_login = base64.b64decode(words[1]).decode() == f"\0{USER}\0{SECRET}"
        if not self.has_login:
            refused.append(command)
            return "530 5.7.0 log in first, over TLS"
        if command == "DATA":
            self.say("354 go on")
            receive_mail(self.lines)
        return "235 welcome" if command == "AUTH" else "250 ok"


def start_login_relay():
    subprocess.run(
        "openssl req -x509 -newkey rsa:2048 -nodes -days 2 -keyout relay.key -out relay.pem"
        " -subj /CN=relay -addext subjectAltName=IP:127.0.0.1"
        " -addext basicConstraints=critical,CA:FALSE".split(),
        check=True,
        capture_output=True,
    )
    relay = start_relay(LoginRelay)
    relay.tls = ssl.SSLContext(ssl.PROTOCOL_TLS_SERVER)
    relay.tls.load_cert_chain("relay.pem", "relay.key")
    return relay


def main():
    server = start_server(
        start_login_relay(),
        SMTP_LOGIN=f"{USER}:{SECRET}@127.0.0.1",
        SSL_CERT_FILE=os.path.abspath("relay.pem"),
    )
    try:
        admin = log_in("root")
        limits = {"rearm_bytes": 80, "soft_bytes": 100, "hard_bytes": 200}
        call(admin, "PUT", "/users/ann", limits, status=201)
        confirm_address(admin, "ann")

        key = add_key(admin, "fs1")
        assert report(key, ["ann"], 150)["decisions"][0]["standing"] == "in_grace"
        warning = inbox.get(timeout=30)
        assert "150 bytes" in warning.get_content() and "ann@lab.example" in warning["to"]
        time.sleep(2)
        assert inbox.empty()
    finally:
        server.kill()
        assert not refused, f"the relay refused {refused}, for lack of TLS or the login"


main()
