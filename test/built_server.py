# Starts the built server and calls it as its admin, for the scripts beside this file.
import contextlib, http.client, json, os, subprocess, sys, threading, time

PATIENCE_SECONDS = 10
ADMIN = {"email": "admin@example.com", "password": "a-password"}

this_thread = threading.local()
headers = {"content-type": "application/json", "origin": os.environ["URL"]}


def connection():
    if not hasattr(this_thread, "connection"):
        port = int(os.environ["PORT"])
        this_thread.connection = http.client.HTTPConnection("127.0.0.1", port, timeout=120)
    return this_thread.connection


def post(route, arguments):
    connection().request("POST", f"/_calls/{route}", json.dumps(arguments), headers)
    reply = connection().getresponse()
    return reply, reply.read()


def refusal(route, **arguments):
    reply, body = post(route, arguments)
    if reply.status != 400:
        sys.exit(f"{route} should have been refused, and got {reply.status}: {body.decode()}")
    return body.decode()


def call(route, **arguments):
    began = time.monotonic()
    reply, body = post(route, arguments)
    if reply.status != 200:
        sys.exit(f"{route} got {reply.status}: {body.decode()}")
    if (seconds := time.monotonic() - began) > PATIENCE_SECONDS:
        sys.exit(f"{route} took {seconds:.0f} s")
    if cookie := reply.getheader("set-cookie"):
        headers["cookie"] = cookie.split(";")[0]
    return json.loads(body)


def sign_in_once_started():
    for _ in range(300):
        try:
            return call("account/sign_in", **ADMIN)
        except ConnectionRefusedError:
            connection().close()
            time.sleep(0.1)
    sys.exit("the server didn't start")


@contextlib.contextmanager
def running():
    settings = {"DATA": "data", "ADMIN_EMAIL": ADMIN["email"], "ADMIN_PASSWORD": ADMIN["password"]}
    with open("server.log", "w") as log:
        server = subprocess.Popen([os.environ["PROGRAM"]], env=os.environ | settings, stderr=log)
    try:
        sign_in_once_started()
        yield
    finally:
        server.terminate()
        server.wait()
