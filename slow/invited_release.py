#!/usr/bin/env python3
# Follows README.md's steps for invited people only, in a copy of the project. That has to give a
# release, with every proof, test and script passing. It's then started on a server's data from when
# anyone could join.
import os
import pathlib
import shutil
import subprocess
import tempfile

from built_server import Client, invite, join, settings_with_relay, signed_in, while_serving


def set_anyone_may_join(value):
    file = pathlib.Path("share/joining.stet")
    start, _ = file.read_text().split("anyone_may_join = ")
    file.write_text(f"{start}anyone_may_join = {value}\n")


def add_the_ashes():
    signed_in("admin").call("sizes/start_with", chart="by_age")
    ash = Client(0)
    assert join(ash, "ash")
    details = {"name": "Ash", "area": "", "contact": "555 0100", "wants_mail": True}
    ash.call("families/introduce", details=details)
    today, size_id = ash.call("children/this_month"), ash.call("sizes/list")[0]["id"]
    plan = {"steps": [{"size_id": size_id, "from": today}], "until": today + 3}
    ash.call("children/add", details={"name": "Ada", "taste": "", "plan": plan})


def check_who_gets_in():
    children = signed_in("ash").call("children/mine")
    assert [child["details"]["name"] for child in children] == ["Ada"]

    cora, birch = Client(1), Client(2)
    assert not join(birch, "birch")
    invite(signed_in("admin"), cora, "cora", role="coordinator")
    invite(cora, birch, "birch")
    assert birch.call("account/my_name") == "birch"


project = pathlib.Path(__file__).resolve().parent.parent
with tempfile.TemporaryDirectory() as folder:
    left_out = shutil.ignore_patterns(".git", "data", "node_modules", "out", "run", "tmp")
    os.chdir(shutil.copytree(project, f"{folder}/project", ignore=left_out))
    environment = settings_with_relay(folder)

    set_anyone_may_join("true")
    subprocess.run(["stet", "build", "src/main.stet"], check=True)
    while_serving("tmp/main", environment, add_the_ashes)

    set_anyone_may_join("false")
    subprocess.run(["stet", "release", "--scripts"], check=True)
    while_serving("out/main", environment, check_who_gets_in)
    print("The release for invited people only was built, and lets in just those.")
