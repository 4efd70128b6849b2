# Runs the built server, and talks to it and its database. PROGRAM is its path, PORT is a free port
# and DATABASE_URL is an empty database.
import http.client
import json
import os
import socket
import subprocess
import time
from concurrent.futures import ThreadPoolExecutor
from contextlib import contextmanager
from urllib.parse import unquote

PORT = int(os.environ["PORT"])
PASSWORD = "a password for tests"


@contextmanager
def serving():
    """Starts the server, and kills it at the end."""
    settings = {"OPERATOR_NAME": "operator", "OPERATOR_PASSWORD": PASSWORD}
    with open("server.log", "a") as log:
        server = subprocess.Popen([os.environ["PROGRAM"]], env={**os.environ, **settings}, stderr=log)
    try:
        wait_until_listening(server)
        yield
    finally:
        server.kill()
        server.wait()


def wait_until_listening(server):
    while server.poll() is None:
        try:
            socket.create_connection(("127.0.0.1", PORT)).close()
            return
        except ConnectionRefusedError:
            time.sleep(0.05)
    raise AssertionError("the server didn't start: " + open("server.log").read())


def serving_afresh():
    """Serves from a database with no rows, and no statistics of earlier ones."""
    psql("set client_min_messages = warning; drop schema public cascade; create schema public")
    return serving()


def psql(statements):
    subprocess.run(["psql", "-q", os.environ["DATABASE_URL"], "-c", statements], check=True)


def select_one(query):
    return subprocess.check_output(["psql", "-Atc", query, os.environ["DATABASE_URL"]], text=True).strip()


def compact(body):
    return json.dumps(body, separators=(",", ":"), ensure_ascii=False).encode()


def call(token, method, path, body=None, status=200):
    headers = {"Content-Type": "application/json"}
    if token:
        headers["Authorization"] = f"Bearer {token}"
    connection = http.client.HTTPConnection("127.0.0.1", PORT, timeout=60)
    connection.request(method, path, None if body is None else compact(body), headers)
    response = connection.getresponse()
    text = response.read().decode("utf-8-sig")
    connection.close()
    assert response.status == status, (method, path, response.status, text[:300])
    return json.loads(text) if "json" in response.getheader("content-type", "") else text


class Integrator:
    """An integrator with an admin, and one cell that has a key."""

    def __init__(self, name):
        operator = call(None, "POST", "/session", {"name": "operator", "password": PASSWORD})
        admin = call(None, "POST", "/accounts", {"name": name, "password": PASSWORD}, 201)
        added = call(operator["token"], "POST", "/integrators", {"name": name, "admin_id": admin["id"]}, 201)
        self.token, self.id, self.path = admin["token"], added["id"], f"/integrators/{added['id']}"
        self.cell_id = self.post("/cells", {"customer": "Volt", "name": "weld"})["id"]
        self.key = self.post(f"/cells/{self.cell_id}/keys", {"label": "plc", "password": PASSWORD})["key"]

    def get(self, path):
        return call(self.token, "GET", self.path + path)

    def get_within(self, seconds, path):
        began = time.monotonic()
        reply = self.get(path)
        took = time.monotonic() - began
        assert took < seconds, f"{unquote(path)} took {took:.1f} s"
        return reply

    def post(self, path, body, status=201):
        return call(self.token, "POST", self.path + path, body, status)

    def submit(self, model_id, poses, **details):
        def one(angles):
            return call(self.key, "POST", "/poses", {"model_id": model_id, "angles": angles, **details}, 201)

        with ThreadPoolExecutor(4) as pool:
            return list(pool.map(one, poses))


def add_pinned_model(firm, name, joints):
    """Returns the id of a model that allows each joint no angle but 0."""
    fixed = [{"at": 0, "lower": 0, "upper": 0}]
    tables = [{"joint": joint, "driver": joints[i - 1], "breakpoints": fixed} for i, joint in enumerate(joints)]
    return firm.post("/models", {"name": name, "joints": joints, "tables": tables})["id"]
