#!/usr/bin/env python3
# Fills the built server with the largest families that it accepts, and checks that a parent is
# still answered while the coordinator's table is worked out. A scene can't, since computing takes
# no time there.
import datetime
import http.client
import json
import os
import re
import subprocess
import time
import uuid
from concurrent.futures import ThreadPoolExecutor

FAMILIES, CHILDREN, SIZES = 150, 12, 12
PASSWORD = "a-password"


class Refused(Exception):
    pass


class Client:
    def __init__(self):
        self.cookie = ""

    def call(self, name, /, **arguments):
        connection = http.client.HTTPConnection("127.0.0.1", os.environ["PORT"], timeout=60)
        connection.request("POST", f"/_calls/{name}", json.dumps(arguments), {
            "content-type": "application/json",
            "cookie": self.cookie,
            "idempotency-key": str(uuid.uuid4()),
            "origin": os.environ["URL"],
        })
        reply = connection.getresponse()
        body = reply.read()
        connection.close()
        if reply.status != 200:
            raise Refused(name, reply.status, body)
        if cookies := reply.headers.get_all("set-cookie"):
            self.cookie = "; ".join(cookie.split(";")[0] for cookie in cookies)
        return json.loads(body)


def wait_for_log(log, pattern):
    deadline, text = time.monotonic() + 60, ""
    while not (found := re.search(pattern, text)):
        assert time.monotonic() < deadline, f"the log never said {pattern}: {text}"
        time.sleep(0.002)
        text += log.read()
    return found


def join(log, admin, name):
    parent, address = Client(), f"{name}@example.com"
    account = {"name": name, "email": address, "password": PASSWORD}
    try:
        parent.call("account/join", **account, code=None)
    except Refused as refusal:
        assert "You need an invitation to join." in str(refusal)
        admin.call("people/invite", name=name, email=address, role="parent")
        code = wait_for_log(log, r'/reset#(\w+)"')[1]
        parent.call("reset/set_password", code=code, password=PASSWORD)
        parent.call("account/sign_in", email=address, password=PASSWORD)
    else:
        code = wait_for_log(log, r"mail: +(\w{4}-\w{4}-\w{4})")[1]
        parent.call("account/join", **account, code=code)

    details = {"name": name, "area": "", "contact": "555 0100", "wants_mail": False}
    parent.call("families/introduce", details=details)
    return parent


# Every other family is a year behind, so each child matches half of the town in every size.
def fill_town(log, admin, size_ids):
    for number in range(FAMILIES):
        parent = join(log, admin, f"family{number}")
        start = 12 * (datetime.date.today().year + 1 + number % 2)
        steps = [{"size_id": size_ids[i], "from": start + 6 * i} for i in range(SIZES)]
        plan = {"steps": steps, "until": start + 6 * SIZES}
        for _ in range(CHILDREN):
            parent.call("children/add", details={"name": "Kim", "taste": "", "plan": plan})
    return parent


def timed(client, name):
    start = time.monotonic()
    return client.call(name), time.monotonic() - start


def check(log):
    admin = Client()
    admin.call("account/sign_in", email="admin@example.com", password=PASSWORD)
    admin.call("sizes/start_with", chart="by_age")
    parent = fill_town(log, admin, [size["id"] for size in admin.call("sizes/list")])

    longest_wait = 0
    with ThreadPoolExecutor() as pool:
        asking = pool.submit(timed, admin, "overview/children")
        while not asking.done():
            longest_wait = max(longest_wait, timed(parent, "children/mine")[1])
            time.sleep(0.01)

    table, table_time = asking.result()
    print(f"The table took {table_time:.2f} s, and a parent waited up to {longest_wait:.2f} s.")
    assert [row["matches"] for row in table["unpartnered"]] == [FAMILIES // 2] * FAMILIES * CHILDREN
    assert longest_wait < table_time / 2, "the parent had to wait for the table"


# With one core, the two are sure to share it.
settings = {
    "STET_CORES": "1",
    "SMTP": "log",
    "ADMIN_EMAIL": "admin@example.com",
    "ADMIN_PASSWORD": PASSWORD,
}

with open("server.log", "w") as output, open("server.log") as log:
    server = subprocess.Popen(
        [os.environ["PROGRAM"]], env=os.environ | settings, stdout=output, stderr=output
    )
    try:
        wait_for_log(log, "listening")
        check(log)
    finally:
        server.terminate()
        server.wait()
