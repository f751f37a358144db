"""Starts the built server and calls it, for the scripts in this folder."""
import concurrent.futures
import contextlib
import http.client
import json
import os
import subprocess
import time
import urllib.parse


@contextlib.contextmanager
def running_server(password="a long password"):
    """Kills the server at the end, unless it has already stopped."""
    settings = dict(os.environ, ADMIN_NAME="keeper", ADMIN_PASSWORD=password)
    with open("server.log", "a") as log:
        server = subprocess.Popen([os.environ["PROGRAM"]], env=settings, stdout=subprocess.PIPE, stderr=log)
    try:
        assert server.stdout.readline(), "the server didn't start"
        yield server
    finally:
        server.kill()
        server.wait()


def log_in(name, password):
    return Client().send("POST", "/login", dict(name=name, password=password))["token"]


def admin_token():
    return log_in("keeper", "a long password")


def upload_in_parallel(token, count, upload):
    """Calls `upload(client, n)` for each n below `count`, over 16 connections. Returns the results in no set order."""

    def upload_share(first):
        client = Client(token)
        return [upload(client, n) for n in range(first, count, 16)]

    with concurrent.futures.ThreadPoolExecutor(16) as pool:
        return [result for share in pool.map(upload_share, range(16)) for result in share]


class Client:
    def __init__(self, token=None):
        self.connection = http.client.HTTPConnection("127.0.0.1", int(os.environ["PORT"]))
        self.headers = {"authorization": f"Bearer {token}"} if token else {}

    def call(self, method, path, body=None):
        """Returns the reply's status and its body."""
        headers = dict(self.headers)
        if isinstance(body, dict):
            body, headers["content-type"] = json.dumps(body), "application/json"
        self.connection.request(method, path, body, headers)
        response = self.connection.getresponse()
        reply = response.read()
        return response.status, json.loads(reply) if "json" in response.getheader("content-type", "") else reply

    def send(self, method, path, body=None):
        status, reply = self.call(method, path, body)
        assert status < 300, (method, path, status, reply)
        return reply

    def timed(self, method, path, body=None):
        began = time.time()
        reply = self.send(method, path, body)
        print(f"{time.time() - began:6.2f} s  {method} {path}")
        return reply

    def upload(self, contents, **description):
        return self.send("POST", "/articles?" + urllib.parse.urlencode(description), contents)
