# What the scripts here and in test/ share: a built server, its clients, and a relay that keeps its
# mail.
import email
import http.client
import json
import os
import socket
import socketserver
import subprocess
import threading
import time
import uuid
from collections import defaultdict

PASSWORD = "a-password"

inboxes = defaultdict(list)  # by address and subject


class Relay(socketserver.StreamRequestHandler):
    def handle(self):
        self.wfile.write(b"220 hello\r\n")
        for command in self.rfile:
            if command.startswith(b"QUIT"):
                return
            if command.startswith(b"DATA"):
                self.wfile.write(b"354 go on\r\n")
                self.read_mail()
            self.wfile.write(b"250 ok\r\n")

    def read_mail(self):
        data = b""
        for line in self.rfile:
            if line == b".\r\n":
                mail = email.message_from_bytes(data)
                text = mail.get_payload(decode=True).decode()
                return inboxes[mail["to"].strip("<>"), mail["subject"]].append(text)
            data += line


def free_port():
    with socket.create_server(("127.0.0.1", 0)) as listener:
        return listener.getsockname()[1]


# `stet test --scripts` gives each script a port of its own.
PORT = int(os.environ.get("PORT") or free_port())


class Refused(Exception):
    pass


# The server limits how many may join from one address. A number gives a client an address of its
# own, which needs Linux.
class Client:
    def __init__(self, number=None):
        self.cookie, self.address = "", "127.0.0.1"
        if number is not None:
            self.address = f"127.1.{number // 250}.{number % 250 + 1}"

    def call(self, name, /, **arguments):
        connection = http.client.HTTPConnection("127.0.0.1", PORT, 60, (self.address, 0))
        connection.request("POST", f"/_calls/{name}", json.dumps(arguments), {
            "content-type": "application/json",
            "cookie": self.cookie,
            "idempotency-key": str(uuid.uuid4()),
            "origin": f"http://127.0.0.1:{PORT}",
        })
        reply = connection.getresponse()
        body = reply.read()
        connection.close()
        if reply.status != 200:
            raise Refused(name, reply.status, body)
        if cookies := reply.headers.get_all("set-cookie"):
            self.cookie = "; ".join(cookie.split(";")[0] for cookie in cookies)
        return json.loads(body)

    def time(self, name, /, **arguments):
        start = time.monotonic()
        self.call(name, **arguments)
        return time.monotonic() - start


def wait_until(seconds, is_done):
    deadline = time.monotonic() + seconds
    while not is_done():
        assert time.monotonic() < deadline, "it took too long"
        time.sleep(0.01)


def first_word_mailed(address, subject):
    wait_until(60, lambda: inboxes[address, subject])
    return inboxes[address, subject][0].split()[0]


# Returns False if it takes an invitation.
def join(parent, name):
    account = {"name": name, "email": f"{name}@example.com", "password": PASSWORD}
    try:
        parent.call("account/join", **account, code=None)
    except Refused as refusal:
        if "You need an invitation to join." in str(refusal):
            return False
        raise

    code = first_word_mailed(account["email"], "Your code to join")
    parent.call("account/join", **account, code=code)
    return True


def invite(coordinator, parent, name, role="parent"):
    address = f"{name}@example.com"
    coordinator.call("people/invite", name=name, email=address, role=role)
    code = first_word_mailed(address, "You're invited").split("#")[1]
    parent.call("reset/set_password", code=code, password=PASSWORD)
    parent.call("account/sign_in", email=address, password=PASSWORD)


def signed_in(name):
    client = Client()
    client.call("account/sign_in", email=f"{name}@example.com", password=PASSWORD)
    return client


# The parent joins, or is invited if it takes that, and introduces their family.
def start_family(admin, parent, name, wants_mail):
    if not join(parent, name):
        invite(admin, parent, name)

    details = {"name": name, "area": "", "contact": "555 0100", "wants_mail": wants_mail}
    parent.call("families/introduce", details=details)


def is_listening():
    with socket.socket() as probe:
        return probe.connect_ex(("127.0.0.1", PORT)) == 0


def while_serving(program, environment, work):
    with open(environment["DATA"] + ".log", "a") as log:
        server = subprocess.Popen([program], env=environment, stdout=log, stderr=log)
    try:
        wait_until(60, is_listening)
        return work()
    finally:
        server.terminate()
        server.wait()


# Starts the relay, and returns the settings for a server that mails to it and saves in this folder.
def settings_with_relay(folder):
    socketserver.ThreadingTCPServer.request_queue_size = 64
    relay = socketserver.ThreadingTCPServer(("127.0.0.1", 0), Relay)
    relay.daemon_threads = True
    threading.Thread(target=relay.serve_forever, daemon=True).start()
    return os.environ | {
        "PORT": str(PORT),
        "DATA": f"{folder}/data",
        "SMTP": f"127.0.0.1:{relay.server_address[1]}",
        "MAIL_FROM": "app@example.com",
        "SITE_URL": "https://app.example",
        "ADMIN_EMAIL": "admin@example.com",
        "ADMIN_PASSWORD": PASSWORD,
    }
