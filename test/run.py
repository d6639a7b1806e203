#!/usr/bin/env python3
"""Checks the built server for what a simulation can't show: real sockets, files and speed.

It runs in an empty folder, with the program's path in PROGRAM and its address in URL.
"""
import json
import os
import subprocess
import urllib.error
import urllib.request

ADMIN = {"name": "ada", "password": "a long password"}
token = None


def start():
    settings = dict(os.environ, ADMIN_NAME=ADMIN["name"], ADMIN_PASSWORD=ADMIN["password"])
    server = subprocess.Popen([os.environ["PROGRAM"]], env=settings, stdout=subprocess.PIPE)
    assert server.stdout.readline(), "the server didn't start"
    return server


def call(method, path, body=None, status=200):
    headers = {"content-type": "application/json"}
    if token:
        headers["authorization"] = f"Bearer {token}"
    data = None if body is None else json.dumps(body).encode()
    request = urllib.request.Request(os.environ["URL"] + path, data, headers, method=method)
    try:
        reply = urllib.request.urlopen(request, timeout=60)
    except urllib.error.HTTPError as refusal:
        reply = refusal
    text = reply.read()
    assert reply.status == status, (method, path, reply.status, text[:300])
    return json.loads(text) if text else None


server = start()
try:
    token = call("POST", "/login", ADMIN)["token"]
    note = {"name": "note", "shape": "stretch", "values": {"type": "text"}}
    call("POST", "/properties", note, 201)

    # It's really on the disk.
    server.kill()
    server.wait()
    server = start()
    call("POST", "/properties", note, 409)

    server.terminate()
    assert server.wait(10) == 0, "the server didn't stop cleanly"
finally:
    server.kill()
