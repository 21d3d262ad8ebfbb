#!/usr/bin/env python3
"""Has a learner solve the slowest puzzle that the built server allows, and times each call.

It has 16 identical lines of full length and no constraints, so the search has to keep every set of
steps.
"""
import http.cookiejar
import json
import os
import re
import subprocess
import time
import urllib.request

URL = os.environ["URL"]
LIMIT_SECONDS = 5
LINE = "é" * 120


def new_browser():
    cookies = urllib.request.HTTPCookieProcessor(http.cookiejar.CookieJar())
    opener = urllib.request.build_opener(urllib.request.ProxyHandler({}), cookies)

    def call(route, **arguments):
        headers = {"content-type": "application/json", "origin": URL}
        request = urllib.request.Request(f"{URL}/_calls/{route}", json.dumps(arguments).encode(), headers)
        started = time.monotonic()
        reply = opener.open(request, timeout=30).read()
        seconds = time.monotonic() - started
        print(f"{route}: {seconds:.3f} s")
        assert seconds < LIMIT_SECONDS, f"{route} was too slow"
        return json.loads(reply or "null")

    return call


def wait_for_log(pattern):
    for _ in range(300):
        with open("server.log") as log:
            if found := re.search(pattern, log.read()):
                return found
        time.sleep(0.1)
    raise TimeoutError(f"the server never logged {pattern}")


def publish_puzzle():
    mentor = new_browser()
    mentor("account/sign_in", email="admin@example.com", password="a-long-password")
    form = {
        "title": "Largest",
        "task": "Any order will do.",
        "lines": [{"id": id, "text": LINE, "after": []} for id in range(16)],
        "decoys": [{"id": id, "text": LINE} for id in range(8)],
    }
    id = mentor("puzzles/add", form=form)
    mentor("puzzles/set_published", id=id, is_published=True)
    return id


def solve(id):
    learner = new_browser()
    account = {"name": "Ann", "email": "ann@example.com", "password": "a-long-password"}
    learner("account/join", **account)
    learner("account/join", code=wait_for_log(r"mail: +(\w{4}-\w{4}-\w{4})")[1], **account)
    learner("practice/check", id=id, program=[LINE] * 24)
    learner("practice/remove_decoy", id=id)
    learner("practice/check", id=id, program=[LINE] * 16)
    assert learner("practice/board", id=id)["standing"] == "helped"


settings = {"ADMIN_EMAIL": "admin@example.com", "ADMIN_PASSWORD": "a-long-password", "SMTP": "log"}
with open("server.log", "w") as log:
    server = subprocess.Popen([os.environ["PROGRAM"]], env=os.environ | settings, stdout=log, stderr=log)
try:
    wait_for_log("listening")
    solve(publish_puzzle())
finally:
    server.terminate()
    server.wait()
