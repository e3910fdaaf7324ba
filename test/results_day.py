#!/usr/bin/env python3
"""Runs the built keeper through a results day at full size: 34 provinces and 1.2 million candidates."""
import json
import os
import subprocess
import sys
import time
from datetime import datetime
from http.client import HTTPConnection
from pathlib import Path

DEMO = Path(__file__).resolve().parent.parent / "demo" / "fleet.py"


def call(mirror, method, path):
    connection = HTTPConnection(mirror["url"].removeprefix("http://"), timeout=20)
    connection.request(method, path, headers={"Connection": "close"})
    return json.load(connection.getresponse())


def routes():
    table = Path("exam/state/routing.json")
    return json.loads(table.read_text())["provinces"] if table.exists() else {}


def wait_until(what, condition):
    began = time.monotonic()
    while not condition():
        assert time.monotonic() - began < 60, f"gave up waiting until {what}"
        time.sleep(0.02)
    print(f"{what} after {time.monotonic() - began:.2f} s")


def check_opening(config):
    opens_at = datetime.fromisoformat(config["opens_at"]).timestamp()
    while time.time() < opens_at:
        for mirror in config["mirrors"]:
            answer = call(mirror, "GET", "/results/ha-noi/01000001")
            assert "row" not in answer or time.time() >= opens_at, "a result leaked"
        time.sleep(0.02)

    wait_until("every province was open",
               lambda: sum(len(route["mirrors"]) >= 3 for route in routes().values()) == 34)
    for province, route in routes().items():
        row = Path(f"exam/results/{province}.1.csv").read_text().splitlines()[-2]
        for mirror in route["mirrors"]:
            answer = call(mirror, "GET", f"/results/{province}/{row.split(',')[0]}")
            assert answer == {"boot": mirror["boot"], "edition": 1, "row": row}, answer


def check_repair():
    boot = call(routes()["ha-noi"]["mirrors"][0], "POST", "/restart")["boot"]
    wait_until("the restarted mirror was back",
               lambda: any(mirror["boot"] == boot for mirror in routes()["ha-noi"]["mirrors"]))


def check_correction():
    lines = Path("exam/results/ha-noi.1.csv").read_text().splitlines()
    lines[1] = "01000001,10.00,10.00,10.00,1.00"
    Path("exam/results/ha-noi.2.csv").write_text("\n".join(lines))

    wait_until("the correction was out",
               lambda: (route := routes()["ha-noi"])["edition"] == 2 and len(route["mirrors"]) == 5)
    for mirror in routes()["ha-noi"]["mirrors"]:
        assert call(mirror, "GET", "/results/ha-noi/01000001")["row"] == lines[1]


os.environ["MIRROR_TOKEN"] = "placeholder"
options = "exam --candidates 1200000 --mirrors 12 --port 0 --opens-in 8 --stop-after 240".split()
processes = [subprocess.Popen([sys.executable, DEMO, *options], stdout=subprocess.PIPE)]
try:
    assert processes[0].stdout.readline().startswith(b"ready")
    keeper = subprocess.Popen([os.environ["PROGRAM"], "exam"])
    processes.append(keeper)

    check_opening(json.loads(Path("exam/fleet.json").read_text()))
    check_repair()
    check_correction()

    keeper.terminate()
    assert keeper.wait(10) == 0
finally:
    for process in processes:
        process.kill()
        process.wait()
