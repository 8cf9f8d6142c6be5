#!/usr/bin/env python3
# Fills the built server with a town of 2,000 children, in which every family has a reminder, and
# starts the month's round. Each family has to get its one mail within the hour, and a parent has to
# be answered meanwhile. A scene can't show that, since computing takes no time there.
#
#     slow/monthly_mail.py [CHILDREN_IN_EACH_FAMILY]
import datetime
import os
import subprocess
import sys
import tempfile
import time
from concurrent.futures import ThreadPoolExecutor

from built_server import (
    Client, inboxes, settings_with_relay, signed_in, start_family, wait_until, while_serving,
)

CHILDREN = int(sys.argv[1]) if len(sys.argv) > 1 else 1
FAMILIES = -(-2000 // CHILDREN)
SUBJECT = "Your hand-me-downs this month"


# Everyone moves up each month, so each child needs four sizes soon and has just outgrown three.
# Every other family is two months ahead, so a child matches half of the town in some of those.
def add_family(admin, number, size_ids):
    parent = Client(number)
    start_family(admin, parent, f"family{number}", wants_mail=True)

    today = datetime.datetime.now(datetime.timezone.utc)
    start = 12 * today.year + today.month - 1 - 6 - 2 * (number % 2)
    steps = [{"size_id": size_ids[i], "from": start + i} for i in range(12)]
    plan = {"steps": steps, "until": start + 12}
    for _ in range(CHILDREN):
        parent.call("children/add", details={"name": "Kim", "taste": "", "plan": plan})
    return parent


def fill_town():
    admin = signed_in("admin")
    admin.call("sizes/start_with", chart="by_age")
    size_ids = [size["id"] for size in admin.call("sizes/list")]
    with ThreadPoolExecutor(2) as pool:
        parents = list(pool.map(lambda n: add_family(admin, n, size_ids), range(FAMILIES)))
    return admin, parents[0]


def check_round(admin, parent):
    def mail_counts():
        return [len(inboxes[f"family{n}@example.com", SUBJECT]) for n in range(FAMILIES)]

    start, waits = time.monotonic(), []

    def use_the_app():
        waits.append(parent.time("children/mine"))
        waits.append(parent.time("blocks/lift", family_id=""))  # This one is a change.
        return all(mail_counts())

    wait_until(3600, use_the_app)
    print(f"The round took {time.monotonic() - start:.1f} s.")
    print(f"A parent waited up to {max(waits):.2f} s, in {len(waits)} calls.")
    print(f"A family's reminders took {parent.time('reminders/list'):.2f} s.")
    print(f"The clothes needed took {admin.time('overview/clothes_needed'):.2f} s.")
    assert max(waits) < 5, "a parent had to wait for the round"

    time.sleep(3)
    assert mail_counts() == [1] * FAMILIES
    lines = [reminder["text"] for reminder in parent.call("reminders/list")]
    assert inboxes["family0@example.com", SUBJECT][0].splitlines()[: len(lines) + 1] == lines + [""]


os.chdir(os.path.dirname(os.path.abspath(__file__)) + "/..")
subprocess.run(["stet", "build", "src/main.stet"], check=True)
subprocess.run(["stet", "build", "--dev", "slow/start_round.stet"], check=True)

with tempfile.TemporaryDirectory() as folder:
    # With one core, the parent and the round are sure to share it.
    environment = settings_with_relay(folder) | {"STET_CORES": "1"}
    clients = while_serving("tmp/main", environment, fill_town)
    subprocess.run(["tmp/start_round"], env=environment, check=True)
    while_serving("tmp/main", environment, lambda: check_round(*clients))
