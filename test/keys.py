#!/usr/bin/env python3
"""Checks that one person's keys don't run out after a day's 100,000, since they're kept for 30.

For a whole month's keys, which take minutes, pass 3000000 as the argument.
"""
import asyncio
import json
import os
import re
import subprocess
import sys

COUNT = int(sys.argv[1]) if len(sys.argv) > 1 else 200_000
ADMIN = {"name": "ada", "password": "a long password"}


async def call(connection, route, body, headers=""):
    reader, writer = connection
    data = json.dumps(body)
    headers += f"host: localhost\r\ncontent-type: application/json\r\ncontent-length: {len(data)}\r\n"
    writer.write(f"{route} HTTP/1.1\r\n{headers}\r\n{data}".encode())
    head = (await reader.readuntil(b"\r\n\r\n")).decode().lower()
    reply = await reader.readexactly(int(re.search("content-length: ([0-9]+)", head)[1]))
    assert head.split()[1] in ["200", "201"], (route, reply)
    return json.loads(reply)


def connect():
    return asyncio.open_connection("127.0.0.1", os.environ["PORT"])


async def use_keys():
    first = await connect()
    token = (await call(first, "POST /login", ADMIN))["token"]
    signed_in = f"authorization: Bearer {token}\r\n"
    note = {"name": "note", "shape": "stretch", "values": {"type": "text"}}
    await call(first, "POST /properties", note, signed_in)

    async def change(keys, changes):
        connection = await connect()
        for key in keys:
            headers = f"{signed_in}idempotency-key: key-{key}\r\n"
            reply = await call(connection, "PATCH /properties/note", changes, headers)
        return reply

    await asyncio.gather(*(change(range(i, COUNT, 50), {"must_cover": True}) for i in range(50)))

    # No key was forgotten to make room.
    await change(["later"], {"must_cover": False})
    await change([0, COUNT // 2, COUNT - 1], {"must_cover": True})
    assert not (await change(["look"], {}))["must_cover"]


settings = dict(os.environ, ADMIN_NAME=ADMIN["name"], ADMIN_PASSWORD=ADMIN["password"])
server = subprocess.Popen(
    [os.environ["PROGRAM"]], env=settings, stdout=subprocess.PIPE, stderr=subprocess.DEVNULL
)
try:
    assert server.stdout.readline(), "the server didn't start"
    asyncio.run(use_keys())
finally:
    server.kill()
