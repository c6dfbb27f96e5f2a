"""Runs the program against made-up services, which stop when it does.

usage: python3 demo/fleet.py good|early|restarts|silence|rollbacks|hidden|ahead PROGRAM [OPTION]...

A tenth of the fleet gets firmware 2.0. In `restarts`, `silence` and `rollbacks`, it harms one group.
In `hidden` it does too, but only a baseline shows it, since the best-connected homes were updated.
In `ahead` it's harmless, but some of that group's homes went on to 2.1, which needs `--later 2.1`.
"""
import datetime
import functools
import http.server
import json
import os
import random
import subprocess
import sys
import threading
import urllib.parse

STORIES = ["good", "early", "restarts", "silence", "rollbacks", "hidden", "ahead"]
GROUPS = [("T100", "gas"), ("T100", "heat pump"), ("T200", "gas"), ("T200", "heat pump")]
HARMED = ("T200", "heat pump")
PAGE_SIZE = 1000


class Fleet:
    def __init__(self, story, size):
        self.story, self.size = story, size
        self.today = datetime.datetime.now(datetime.timezone.utc).date()

    def group(self, number):
        return GROUPS[number // 10 % len(GROUPS)]

    def is_rolled_back(self, number):
        """Whether it's in a wave that got 2.0 yesterday, and 1.9 again an hour later."""
        return self.story == "rollbacks" and self.group(number) == HARMED and number % 30 == 0

    def update_day(self, number):
        if number % 10 != 0:
            return None
        is_late = self.story == "early" and self.group(number) == HARMED and number > 1000
        return self.today - datetime.timedelta(days=1 if is_late or self.is_rolled_back(number) else 8)

    def device(self, number):
        model, heating = self.group(number)
        installs = [{"version": "1.9", "at": "2020-06-01T03:00:00Z"}]
        if day := self.update_day(number):
            installs.append({"version": "2.0", "at": f"{day}T03:00:00Z"})
            if self.is_rolled_back(number):
                installs.append({"version": "1.9", "at": f"{day}T04:00:00Z"})
            if self.story == "ahead" and (model, heating) == HARMED and number % 30 == 0:
                went_on = day + datetime.timedelta(days=number % 7)
                installs.append({"version": "2.1", "at": f"{went_on}T04:00:00Z"})
        return {"id": f"th-{number}", "model": model, "heating": heating, "installs": installs}

    def report(self, number, day, chance):
        updated = self.update_day(number)
        is_harmed = updated and day > updated and self.group(number) == HARMED
        if chance() < 0.005 or (is_harmed and self.story == "silence" and number % 7 == 0):
            return None
        restart_rate = 0.3 if is_harmed and self.story == "restarts" else 0.05
        most_lost = 2
        if self.story == "hidden" and updated and self.group(number) == HARMED and not is_harmed:
            most_lost = 1
        return {
            "device": f"th-{number}",
            "day": str(day),
            "restarts": int(chance() < restart_rate),
            "lost_connections": int(chance() * (most_lost + 1)),
        }

    def page(self, start, day):
        """A page of the day's reports, or of the devices if there's no day."""
        numbers = range(start, min(start + PAGE_SIZE, self.size))
        if day:
            chance = random.Random(f"{(self.today - day).days} {start}").random
            items = [report for number in numbers if (report := self.report(number, day, chance))]
        else:
            items = [self.device(number) for number in numbers]
        return {"items": items, "next": str(numbers.stop) if numbers.stop < self.size else None}


class Services(http.server.BaseHTTPRequestHandler):
    protocol_version = "HTTP/1.1"
    disable_nagle_algorithm = True

    def __init__(self, fleet, *connection):
        self.fleet = fleet
        super().__init__(*connection)

    def do_GET(self):
        url = urllib.parse.urlsplit(self.path)
        query = dict(urllib.parse.parse_qsl(url.query))
        day = datetime.date.fromisoformat(query["day"]) if url.path == "/reports" else None
        body = json.dumps(self.fleet.page(int(query.get("cursor", 0)), day)).encode()
        self.send_response(200)
        self.send_header("Content-Length", str(len(body)))
        self.end_headers()
        self.wfile.write(body)

    def log_message(self, *_):
        pass


def run(story, command, size=100_000, **options):
    handler = functools.partial(Services, Fleet(story, size))
    with http.server.ThreadingHTTPServer(("127.0.0.1", 0), handler) as server:
        threading.Thread(target=server.serve_forever, daemon=True).start()
        url = f"http://127.0.0.1:{server.server_port}"
        settings = {
            "INSTALLS_URL": url,
            "INSTALLS_TOKEN": "placeholder",
            "HEALTH_URL": url,
            "HEALTH_TOKEN": "placeholder",
        }
        try:
            return subprocess.run(command, env={**os.environ, **settings}, timeout=600, **options)
        finally:
            server.shutdown()


if __name__ == "__main__":
    if len(sys.argv) < 3 or sys.argv[1] not in STORIES:
        sys.exit(__doc__)
    sys.exit(run(sys.argv[1], sys.argv[2:]).returncode)
