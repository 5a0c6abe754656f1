#!/usr/bin/env python3
"""Puts a book of 400 names and 30 long chapters into the built server, times it, and restarts it."""
import http.cookiejar
import json
import os
import random
import subprocess
import tempfile
import time
import urllib.error
import urllib.request
import uuid

A_FEW_SECONDS = 5
ADMIN = {"email": "admin@example.com", "password": "a-long-password"}
WORDS = "the road went up over a wet hill and I was sure that we would find tea by evening".split()

rng = random.Random(1)


class Client:
    def __init__(self):
        self.opener = urllib.request.build_opener(
            urllib.request.ProxyHandler({}),
            urllib.request.HTTPCookieProcessor(http.cookiejar.CookieJar()),
        )

    def call(self, path, **arguments):
        request = urllib.request.Request(
            f"{os.environ['URL']}/_calls/{path}",
            json.dumps(arguments, ensure_ascii=False).encode(),
            {"Content-Type": "application/json", "Idempotency-Key": str(uuid.uuid4())},
        )
        try:
            with self.opener.open(request, timeout=60) as reply:
                return json.loads(reply.read() or "null")
        except urllib.error.HTTPError as error:
            raise SystemExit(f"{path}: {error.code} {error.read()[:500]}")

    def timed(self, path, **arguments):
        began = time.monotonic()
        result = self.call(path, **arguments)
        took = time.monotonic() - began
        print(f"{took:5.2f} s  {path}")
        assert took < A_FEW_SECONDS, f"{path} took {took:.1f} s"
        return result


def start(data):
    """Returns the server, and a client that's signed in as its admin."""
    settings = {"DATA": data, "ADMIN_EMAIL": ADMIN["email"], "ADMIN_PASSWORD": ADMIN["password"]}
    server = subprocess.Popen(
        [os.environ["PROGRAM"]], env=os.environ | settings, stdout=subprocess.DEVNULL, stderr=subprocess.DEVNULL
    )
    servers.append(server)
    admin = Client()
    for _ in range(300):
        try:
            admin.call("account/sign_in", **ADMIN)
            return server, admin
        except OSError:
            time.sleep(0.1)
    raise SystemExit("The server didn't start.")


def chapter_text(size, mentioned):
    """Returns a text of just this size, with one sentence for each of those names."""
    count = size // 90
    spots = dict(zip(rng.sample(range(count), len(mentioned)), mentioned))
    text = ""
    for at in range(count):
        words = rng.choices(WORDS, k=14) + ([spots[at]] if at in spots else [])
        text += (f"\n\n[p. {at // 20 + 1}] " if at % 20 == 0 else " ") + f"Then {' '.join(words)}."
    assert len(text) <= size
    return (text + " It rained on." * size)[:size]


def whole_book(admin):
    return [
        (admin.call("texts/open", number=number), admin.call("chapters/script", number=number))
        for number in range(1, 31)
    ]


def run(data):
    server, admin = start(data)
    names = [
        f"{start}{middle}{end}"
        for start in ["Ul", "Mar", "Chol", "Wy", "Thrup", "Quern", "Salt", "Slea", "Brô", "St. Bee"]
        for middle in ["ver", "s", "mer", "wis", "gha"]
        for end in ["haugh", "thwaite", "ley", "ham", " Fell", " Water", " Pike", "howe"]
    ]
    for name in names:
        admin.call("manuscript/add_place", name=name, kind="hill")
    for number in range(1, 31):
        admin.call("manuscript/add_chapter", title=f"Day {number}")
        text = chapter_text(60_000, rng.choices(names, k=149) + ["Ure"])
        preview = admin.call("texts/preview", number=number, text=text)
        assert len(preview["added"]) == 149
        admin.call("texts/save", number=number, text=text, stamp=preview["stamp"])

    # Its letters are in every "sure" too.
    preview = admin.timed("manuscript/preview_place", name="Ure", kind="water")
    assert len(preview["added"]) == 30
    admin.timed("manuscript/add_place", name="Ure", kind="water", stamp=preview["stamp"])

    # The first has every name, and the second has a line for every five characters.
    for text, lines in [(chapter_text(100_000, names), 400), ("[p. 1000] " + "Ure. " * 19_998, 19_998)]:
        assert len(text) == 100_000
        preview = admin.timed("texts/preview", number=1, text=text)
        admin.timed("texts/save", number=1, text=text, stamp=preview["stamp"])
        assert len(admin.timed("chapters/script", number=1)["lines"]) == lines

    # These keep, remove and then find again its 20,027 lines.
    for was, now, counts in [("Ure", "URE", (20_027, 0, 0)), ("URE", "Yore", (0, 20_027, 0)), ("Yore", "Ure", (0, 0, 20_027))]:
        [place] = [entry["id"] for entry in admin.call("names/list") if entry["name"] == was]
        change = {"was": {"name": was, "kind": "water"}, "now": {"name": now, "kind": "water"}}
        preview = admin.timed("manuscript/preview_correction", id=place, change=change)
        assert (preview["kept"], len(preview["removed"]), len(preview["added"])) == counts
        admin.timed("manuscript/correct_place", id=place, change=change, stamp=preview["stamp"])

    before = whole_book(admin)
    assert [len(script["lines"]) for _, script in before[1:]] == [150] * 29
    server.kill()
    server.wait()
    assert whole_book(start(data)[1]) == before


servers = []
with tempfile.TemporaryDirectory() as folder:
    try:
        run(f"{folder}/data")
    finally:
        for each in servers:
            each.kill()
            each.wait()
