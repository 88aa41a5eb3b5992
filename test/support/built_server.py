"""Runs the built server on an empty salon or a saved one, and calls it as its owner."""
import contextlib
import datetime
import http.cookiejar
import json
import math
import os
import subprocess
import tempfile
import time
import urllib.request
import uuid
import zipfile

PASSWORD = "a-long-password"
TODAY = datetime.datetime.now(datetime.timezone(datetime.timedelta(hours=9))).date()  # in Tokyo
MONTH = f"{TODAY:%Y-%m}"
browser = urllib.request.build_opener(
    urllib.request.ProxyHandler({}),
    urllib.request.HTTPCookieProcessor(
        # As a browser does, this sends a Secure cookie to its own machine.
        http.cookiejar.CookieJar(http.cookiejar.DefaultCookiePolicy(secure_protocols=["http"]))
    ),
)


def call(name, /, **arguments):
    url = os.environ["URL"].rstrip("/")
    headers = {"content-type": "application/json", "origin": url, "idempotency-key": uuid.uuid4().hex}
    request = urllib.request.Request(f"{url}/_calls/{name}", json.dumps(arguments).encode(), headers)
    with browser.open(request, timeout=60) as reply:
        return json.load(reply)


def download(path):
    with browser.open(os.environ["URL"].rstrip("/") + path, timeout=60) as reply:
        return reply.read().decode()


class Timer:
    """Times the body of a `with`, which fails if that takes `limit` seconds or more."""

    def __init__(self, name, limit=math.inf):
        self.name, self.limit = name, limit

    def __enter__(self):
        self.began = time.monotonic()
        return self

    def __exit__(self, *_):
        self.seconds = time.monotonic() - self.began
        assert self.seconds < self.limit, f"{self.name} took {self.seconds:.1f} s"


def sign_in(name):
    call("account/sign_in", email=f"{name}@example.com", password=PASSWORD)


@contextlib.contextmanager
def signed_in(zipped_data=None):
    with tempfile.TemporaryDirectory() as folder:
        if zipped_data:
            with zipfile.ZipFile(zipped_data) as files:
                files.extractall(f"{folder}/data")
        settings = {"DATA": f"{folder}/data", "ADMIN_EMAIL": "owner@example.com", "ADMIN_PASSWORD": PASSWORD}
        server = subprocess.Popen(
            [os.environ["PROGRAM"]],
            env=os.environ | settings,
            stdout=subprocess.PIPE,
            stderr=subprocess.DEVNULL,
        )
        try:
            assert server.stdout.readline().startswith(b"ready"), "the server didn't start"
            sign_in("owner")
            yield
        finally:
            server.terminate()
            server.wait()
