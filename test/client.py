"""Starts the built server and calls it, for the scripts in this folder."""
import contextlib, http.client, json, os, subprocess, time, uuid, zipfile

PORT = int(os.environ["PORT"])
PASSWORD = "a-long-password"
ADMIN = "admin@example.com"
FIRST_START = {"ADMIN_EMAIL": ADMIN, "ADMIN_PASSWORD": PASSWORD, "SMTP": "log"}


class Client:
    cookie = ""

    def call(self, route, **arguments):
        connection = http.client.HTTPConnection("127.0.0.1", PORT, timeout=30)
        headers = {
            "Content-Type": "application/json",
            "Origin": f"http://127.0.0.1:{PORT}",
            "Idempotency-Key": str(uuid.uuid4()),
            "Cookie": self.cookie,
        }
        connection.request("POST", f"/_calls/{route}", json.dumps(arguments), headers)
        reply = connection.getresponse()
        body = reply.read()
        assert reply.status == 200, (route, reply.status, body)
        self.cookie = reply.getheader("Set-Cookie", self.cookie).split(";")[0]
        return json.loads(body)


def signed_in(address):
    client = Client()
    client.call("account/sign_in", email=address, password=PASSWORD)
    return client


def wait_for(find):
    for _ in range(600):
        try:
            return find()
        except (OSError, IndexError):
            time.sleep(0.05)
    return find()


@contextlib.contextmanager
def serving(**settings):
    """Runs the server on the data in this folder, and kills it at the end of the block."""
    log = open("server.log", "a")
    server = subprocess.Popen(
        [os.environ["PROGRAM"]], env={"PORT": str(PORT), **settings}, stdout=log, stderr=log
    )
    try:
        wait_for(http.client.HTTPConnection("127.0.0.1", PORT).connect)
        yield
    finally:
        server.kill()
        server.wait()


def unpack(name):
    """Puts an earlier release's data in this folder."""
    zipfile.ZipFile(os.path.join(os.path.dirname(__file__), name)).extractall()
