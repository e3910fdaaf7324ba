"""Makes up exam results and a fleet.json in FOLDER, and runs stand-in mirrors on this machine.

The mirrors follow PROTOCOL.md, and keep their copies in memory. `POST /restart` makes one start
over, empty and with a new boot id.
"""
import argparse
import hashlib
import json
import os
import random
import secrets
import threading
import time
from contextlib import suppress
from datetime import datetime, timedelta, timezone
from http.server import BaseHTTPRequestHandler, ThreadingHTTPServer
from pathlib import Path
from urllib.parse import parse_qs, urlsplit

# Each gets fewer candidates than the one before.
PROVINCES = """
    ha-noi ho-chi-minh hai-phong ninh-binh thanh-hoa nghe-an phu-tho dong-nai bac-ninh hung-yen
    lam-dong an-giang vinh-long gia-lai dong-thap dak-lak da-nang can-tho tay-ninh khanh-hoa
    quang-tri quang-ninh quang-ngai thai-nguyen ha-tinh lao-cai ca-mau tuyen-quang hue son-la
    lang-son dien-bien cao-bang lai-chau
""".split()
VIETNAM = timezone(timedelta(hours=7))


class Mirror(ThreadingHTTPServer):
    request_queue_size = 128

    def __init__(self, port, token):
        super().__init__(("127.0.0.1", port), Handler)
        self.token, self.lock = token, threading.Lock()
        self.restart()

    def restart(self):
        self.boot, self.ticket = secrets.token_hex(4), None
        self.copies, self.open_editions = {}, {}

    def respond(self, route, ticket, body):
        match route:
            case ["POST", "restart"]:
                self.restart()
            case ["POST", "visits"]:
                return self.begin_visit()
            case ["GET", "results", province, candidate]:
                return self.look_up(province, self.open_editions.get(province), candidate)
            case ["GET", "copies", province, edition, candidate]:
                return self.look_up(province, edition, candidate)
            case ["PUT", "copies", province, edition]:
                self.copies.setdefault((province, edition), (body, hashlib.sha256(body).hexdigest()))
            case ["POST" | "DELETE", "copies", *_] if ticket != self.ticket:
                return 409, {}
            case ["POST", "copies", province, edition, "unseal"] if (province, edition) in self.copies:
                if self.open_editions.get(province, edition) != edition:
                    del self.copies[province, self.open_editions[province]]
                self.open_editions[province] = edition
            case ["DELETE", "copies", province, edition]:
                self.copies.pop((province, edition), None)
                if self.open_editions.get(province) == edition:
                    del self.open_editions[province]
            case _:
                return 404, {}
        return 200, {}

    def begin_visit(self):
        self.ticket = secrets.token_hex(8)
        copies = [
            {"province": province, "edition": int(edition), "sha256": sha256, "bytes": len(content),
             "is_open": self.open_editions.get(province) == edition}
            for (province, edition), (content, sha256) in self.copies.items()
        ]
        return 200, {"ticket": self.ticket, "copies": copies}

    def look_up(self, province, edition, candidate):
        content, _ = self.copies.get((province, edition), (b"", None))
        start = content.find(f"\n{candidate},".encode()) + 1
        if start == 0 or not candidate.isdigit():
            return 404, {}
        row = content[start:content.index(b"\n", start)].decode().removesuffix("\r")
        return 200, {"edition": int(edition), "row": row}


class Handler(BaseHTTPRequestHandler):
    protocol_version = "HTTP/1.1"
    disable_nagle_algorithm = True

    def serve(self):
        mirror, url = self.server, urlsplit(self.path)
        route = [self.command, *url.path.strip("/").split("/")]
        size = int(self.headers.get("Content-Length", 0))
        body = self.rfile.read(size)
        if len(body) < size:
            return

        is_keeper = self.headers["Authorization"] == f"Bearer {mirror.token}"
        with mirror.lock:
            if is_keeper or route[1] in ("results", "restart"):
                status, reply = mirror.respond(route, parse_qs(url.query).get("ticket", [""])[0], body)
            else:
                status, reply = 401, {}
            text = json.dumps({"boot": mirror.boot, **reply}).encode() + b"\n"

        self.send_response(status)
        self.send_header("Content-Type", "application/json")
        self.send_header("Content-Length", len(text))
        self.end_headers()
        self.wfile.write(text)

    do_GET = do_POST = do_PUT = do_DELETE = serve

    def handle(self):
        with suppress(ConnectionError):  # A keeper that stops hangs up.
            super().handle()

    def log_message(self, *_):
        pass


def make_up_results(folder, candidates):
    """Writes a file for each province, and returns their entries for fleet.json."""
    folder.mkdir(parents=True)
    scores = [f"{quarters / 4:.2f}" for quarters in range(8, 41)]
    weights = [1 / (rank + 4) for rank in range(len(PROVINCES))]
    entries = []
    for code, (name, weight) in enumerate(zip(PROVINCES, weights), start=1):
        count = max(1, round(candidates * weight / sum(weights)))
        rows = [f"{code:02}{n + 1:06},{','.join(random.choices(scores, k=4))}" for n in range(count)]
        lines = ["candidate,maths,literature,english,history", *rows, f"total,{count}", ""]
        (folder / f"{name}.1.csv").write_text("\n".join(lines))
        entries.append({"name": name, "demand": round(100_000 * weight / sum(weights))})
    return entries


def main():
    parser = argparse.ArgumentParser(description=__doc__)
    parser.add_argument("folder", type=Path)
    parser.add_argument("--candidates", type=int, default=50_000)
    parser.add_argument("--mirrors", type=int, default=8)
    parser.add_argument("--port", type=int, default=8101, help="the first one, or 0 for any")
    parser.add_argument("--opens-in", type=float, default=20, help="seconds")
    parser.add_argument("--stop-after", type=float, default=600, help="seconds")
    options = parser.parse_args()

    mirrors = []
    for index in range(options.mirrors):
        mirror = Mirror(options.port and options.port + index, os.environ["MIRROR_TOKEN"])
        threading.Thread(target=mirror.serve_forever, daemon=True).start()
        url = f"http://127.0.0.1:{mirror.server_port}"
        mirrors.append({"name": f"m{index + 1}", "url": url, "space_bytes": 100_000_000})

    provinces = make_up_results(options.folder / "results", options.candidates)
    opens_at = datetime.now(VIETNAM) + timedelta(seconds=options.opens_in)
    config = {"opens_at": opens_at.isoformat(), "demand_per_copy": 3000,
              "provinces": provinces, "mirrors": mirrors}
    (options.folder / "fleet.json").write_text(json.dumps(config, indent=2))
    print(f"ready, and the results open at {opens_at:%X} in Vietnam", flush=True)
    time.sleep(options.stop_after)


if __name__ == "__main__":
    main()
