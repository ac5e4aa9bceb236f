"""Runs the built server for a script, and calls it as the page would."""
import http.client
import json
import os
import re
import subprocess
import time
from contextlib import contextmanager

PORT = int(os.environ["PORT"])
PASSWORD = "a-password"


def send(cookie, export, **arguments):
    connection = http.client.HTTPConnection("127.0.0.1", PORT, timeout=60)
    headers = {"content-type": "application/json", "origin": os.environ["URL"], "cookie": cookie}
    connection.request("POST", f"/_calls/{export}", json.dumps(arguments), headers)
    reply = connection.getresponse()
    body = reply.read()
    connection.close()
    return reply, body


def post(cookie, export, **arguments):
    reply, body = send(cookie, export, **arguments)
    assert reply.status == 200, (export, reply.status, body)
    return reply, json.loads(body)


def call(cookie, export, **arguments):
    return post(cookie, export, **arguments)[1]


def wait_for_log(pattern, count=1):
    for _ in range(600):
        with open("server.log") as log:
            found = re.findall(pattern, log.read())
        if len(found) >= count:
            return found[-1]
        time.sleep(0.1)
    raise TimeoutError(pattern)


def sign_in(name):
    reply, _ = post("", "account/sign_in", email=f"{name}@example.com", password=PASSWORD)
    return "; ".join(cookie.split(";")[0] for cookie in reply.headers.get_all("set-cookie"))


def invite(admin, name, number, shown_as=None, **position):
    invitation = {"name": shown_as or name, "email": f"{name}@example.com", "position": position}
    call(admin, "people/invite", invitation=invitation)
    code = wait_for_log(r"/reset#([\w.-]+)", number)
    call("", "reset/set_password", code=code, password=PASSWORD)
    return sign_in(name)


def closing(technician, machine_id):
    """The arguments that close a machine's fault, apart from its costs."""
    judged = call(technician, "machine_details/get", id=machine_id)["faults"][0]
    payers = {name: verdict["payer"] for name, verdict in judged["verdicts"].items()}
    seen = {"fault": judged["fault"], "payers": payers, "document_count": judged["document_count"]}
    return {"machine_id": machine_id, "id": judged["id"], "seen": seen}


@contextmanager
def running():
    settings = dict(os.environ, ADMIN_EMAIL="admin@example.com", ADMIN_PASSWORD=PASSWORD, SMTP="log")
    with open("server.log", "w") as output:
        server = subprocess.Popen([os.environ["PROGRAM"]], env=settings, stdout=output, stderr=output)
    try:
        wait_for_log("listening")
        yield
    finally:
        server.terminate()
        server.wait()
