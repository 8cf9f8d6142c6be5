#!/usr/bin/env python3
# Fills the built server with a town of 2,000 children, in which every family has a reminder, and
# starts the month's round. Each family has to get its one mail within the hour, and a parent has to
# be answered meanwhile. A scene can't show that, since computing takes no time there.
#
#     slow/monthly_mail.py [CHILDREN_IN_EACH_FAMILY]
import datetime
import email
import http.client
import json
import os
import socket
import socketserver
import subprocess
import sys
import tempfile
import threading
import time
import uuid
from collections import defaultdict
from concurrent.futures import ThreadPoolExecutor

CHILDREN = int(sys.argv[1]) if len(sys.argv) > 1 else 1
FAMILIES = -(-2000 // CHILDREN)
PASSWORD = "a-password"
SUBJECT = "Your hand-me-downs this month"

inboxes = defaultdict(list)  # by address and subject


class Relay(socketserver.StreamRequestHandler):
    def handle(self):
        self.wfile.write(b"220 hello\r\n")
        for command in self.rfile:
            if command.startswith(b"QUIT"):
                return
            if command.startswith(b"DATA"):
                self.wfile.write(b"354 go on\r\n")
                self.read_mail()
            self.wfile.write(b"250 ok\r\n")

    def read_mail(self):
        data = b""
        for line in self.rfile:
            if line == b".\r\n":
                mail = email.message_from_bytes(data)
                text = mail.get_payload(decode=True).decode()
                return inboxes[mail["to"].strip("<>"), mail["subject"]].append(text)
            data += line


def free_port():
    with socket.create_server(("127.0.0.1", 0)) as listener:
        return listener.getsockname()[1]


PORT = free_port()


# Each has an address of its own, since the server limits how many may join from one.
class Client:
    def __init__(self, number):
        self.cookie, self.address = "", f"127.1.{number // 250}.{number % 250 + 1}"

    def call(self, name, /, **arguments):
        connection = http.client.HTTPConnection("127.0.0.1", PORT, 60, (self.address, 0))
        connection.request("POST", f"/_calls/{name}", json.dumps(arguments), {
            "content-type": "application/json",
            "cookie": self.cookie,
            "idempotency-key": str(uuid.uuid4()),
            "origin": f"http://127.0.0.1:{PORT}",
        })
        reply = connection.getresponse()
        body = reply.read()
        connection.close()
        assert reply.status == 200, (name, reply.status, body)
        if cookies := reply.headers.get_all("set-cookie"):
            self.cookie = "; ".join(cookie.split(";")[0] for cookie in cookies)
        return json.loads(body)

    def time(self, name, /, **arguments):
        start = time.monotonic()
        self.call(name, **arguments)
        return time.monotonic() - start


def wait_until(seconds, is_done):
    deadline = time.monotonic() + seconds
    while not is_done():
        assert time.monotonic() < deadline, "it took too long"
        time.sleep(0.01)


# Everyone moves up each month, so each child needs four sizes soon and has just outgrown three.
# Every other family is two months ahead, so a child matches half of the town in some of those.
def add_family(number, size_ids):
    parent, address = Client(number), f"family{number}@example.com"
    account = {"name": f"family{number}", "email": address, "password": PASSWORD}
    parent.call("account/join", **account, code=None)
    wait_until(60, lambda: inboxes[address, "Your code to join"])
    parent.call("account/join", **account, code=inboxes[address, "Your code to join"][0].split()[0])
    details = {"name": f"family{number}", "area": "", "contact": "555 0100", "wants_mail": True}
    parent.call("families/introduce", details=details)

    today = datetime.datetime.now(datetime.timezone.utc)
    start = 12 * today.year + today.month - 1 - 6 - 2 * (number % 2)
    steps = [{"size_id": size_ids[i], "from": start + i} for i in range(12)]
    plan = {"steps": steps, "until": start + 12}
    for _ in range(CHILDREN):
        parent.call("children/add", details={"name": "Kim", "taste": "", "plan": plan})
    return parent


def fill_town():
    admin = Client(FAMILIES)
    admin.call("account/sign_in", email="admin@example.com", password=PASSWORD)
    admin.call("sizes/start_with", chart="by_age")
    size_ids = [size["id"] for size in admin.call("sizes/list")]
    with ThreadPoolExecutor(2) as pool:
        parents = list(pool.map(lambda number: add_family(number, size_ids), range(FAMILIES)))
    return admin, parents[0]


def check_round(admin, parent):
    def mail_counts():
        return [len(inboxes[f"family{n}@example.com", SUBJECT]) for n in range(FAMILIES)]

    start, waits = time.monotonic(), []

    def use_the_app():
        waits.append(parent.time("children/mine"))
        waits.append(parent.time("blocks/lift", family_id=""))  # This one is a change.
        return all(mail_counts())

    wait_until(3600, use_the_app)
    print(f"The round took {time.monotonic() - start:.1f} s.")
    print(f"A parent waited up to {max(waits):.2f} s, in {len(waits)} calls.")
    print(f"A family's reminders took {parent.time('reminders/list'):.2f} s.")
    print(f"The clothes needed took {admin.time('overview/clothes_needed'):.2f} s.")
    assert max(waits) < 5, "a parent had to wait for the round"

    time.sleep(3)
    assert mail_counts() == [1] * FAMILIES
    lines = [reminder["text"] for reminder in parent.call("reminders/list")]
    assert inboxes["family0@example.com", SUBJECT][0].splitlines()[: len(lines) + 1] == lines + [""]


def is_listening():
    with socket.socket() as probe:
        return probe.connect_ex(("127.0.0.1", PORT)) == 0


def while_serving(environment, work):
    with open(environment["DATA"] + ".log", "a") as log:
        server = subprocess.Popen(["tmp/main"], env=environment, stdout=log, stderr=log)
    try:
        wait_until(60, is_listening)
        return work()
    finally:
        server.terminate()
        server.wait()


os.chdir(os.path.dirname(os.path.abspath(__file__)) + "/..")
subprocess.run(["stet", "build", "src/main.stet"], check=True)
subprocess.run(["stet", "build", "--dev", "slow/start_round.stet"], check=True)

socketserver.ThreadingTCPServer.request_queue_size = 64
relay = socketserver.ThreadingTCPServer(("127.0.0.1", 0), Relay)
relay.daemon_threads = True
threading.Thread(target=relay.serve_forever, daemon=True).start()

with tempfile.TemporaryDirectory() as folder:
    # With one core, the parent and the round are sure to share it.
    environment = os.environ | {
        "STET_CORES": "1",
        "PORT": str(PORT),
        "DATA": f"{folder}/data",
        "SMTP": f"127.0.0.1:{relay.server_address[1]}",
        "MAIL_FROM": "app@example.com",
        "SITE_URL": "https://app.example",
        "ADMIN_EMAIL": "admin@example.com",
        "ADMIN_PASSWORD": PASSWORD,
    }

    clients = while_serving(environment, fill_town)
    subprocess.run(["tmp/start_round"], env=environment, check=True)
    while_serving(environment, lambda: check_round(*clients))
