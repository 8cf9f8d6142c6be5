#!/usr/bin/env python3
# Fills the built server with the largest families that it accepts, and checks that a parent is
# still answered while the coordinator's table is worked out. A scene can't, since computing takes
# no time there.
import datetime
import os
import pathlib
import sys
import time
from concurrent.futures import ThreadPoolExecutor

sys.path.append(str(pathlib.Path(__file__).resolve().parent.parent / "slow"))
from built_server import Client, settings_with_relay, signed_in, start_family, while_serving

FAMILIES, CHILDREN, SIZES = 150, 12, 12


# Every other family is a year behind, so each child matches half of the town in every size.
def fill_town(admin, size_ids):
    for number in range(FAMILIES):
        parent = Client()
        start_family(admin, parent, f"family{number}", wants_mail=False)
        start = 12 * (datetime.date.today().year + 1 + number % 2)
        steps = [{"size_id": size_ids[i], "from": start + 6 * i} for i in range(SIZES)]
        plan = {"steps": steps, "until": start + 6 * SIZES}
        for _ in range(CHILDREN):
            parent.call("children/add", details={"name": "Kim", "taste": "", "plan": plan})
    return parent


def timed_table(admin):
    start = time.monotonic()
    return admin.call("overview/children"), time.monotonic() - start


def check():
    admin = signed_in("admin")
    admin.call("sizes/start_with", chart="by_age")
    parent = fill_town(admin, [size["id"] for size in admin.call("sizes/list")])

    longest_wait = 0
    with ThreadPoolExecutor() as pool:
        asking = pool.submit(timed_table, admin)
        while not asking.done():
            longest_wait = max(longest_wait, parent.time("children/mine"))
            time.sleep(0.01)

    table, table_time = asking.result()
    print(f"The table took {table_time:.2f} s, and a parent waited up to {longest_wait:.2f} s.")
    assert [row["matches"] for row in table["unpartnered"]] == [FAMILIES // 2] * FAMILIES * CHILDREN
    assert longest_wait < table_time / 2, "the parent had to wait for the table"


# With one core, the two are sure to share it.
environment = settings_with_relay(os.getcwd()) | {"STET_CORES": "1"}
while_serving(os.environ["PROGRAM"], environment, check)
