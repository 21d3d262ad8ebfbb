"""Starts the built server for a script, and calls it as a browser would."""
import contextlib
import http.cookiejar
import json
import os
import re
import subprocess
import time
import urllib.request

URL = os.environ["URL"]
LIMIT_SECONDS = 5
CHECK_LIMIT_SECONDS = 1


def new_browser():
    cookies = urllib.request.HTTPCookieProcessor(http.cookiejar.CookieJar())
    opener = urllib.request.build_opener(urllib.request.ProxyHandler({}), cookies)

    def call(route, **arguments):
        headers = {"content-type": "application/json", "origin": URL}
        request = urllib.request.Request(f"{URL}/_calls/{route}", json.dumps(arguments).encode(), headers)
        started = time.monotonic()
        reply = opener.open(request, timeout=30).read()
        seconds = time.monotonic() - started
        print(f"{route}: {seconds:.3f} s")
        limit = CHECK_LIMIT_SECONDS if route == "practice/check" else LIMIT_SECONDS
        assert seconds < limit, f"{route} was too slow"
        return json.loads(reply or "null")

    return call


def wait_for_log(pattern):
    for _ in range(300):
        with open("server.log") as log:
            if found := re.search(pattern, log.read()):
                return found
        time.sleep(0.1)
    raise TimeoutError(f"the server never logged {pattern}")


def signed_in(name):
    browser = new_browser()
    browser("account/sign_in", email=f"{name}@example.com", password="a-long-password")
    return browser


@contextlib.contextmanager
def running():
    settings = {"ADMIN_EMAIL": "admin@example.com", "ADMIN_PASSWORD": "a-long-password", "SMTP": "log"}
    with open("server.log", "w") as log:
        server = subprocess.Popen([os.environ["PROGRAM"]], env=os.environ | settings, stdout=log, stderr=log)
    try:
        wait_for_log("listening")
        yield
    finally:
        server.terminate()
        server.wait()
