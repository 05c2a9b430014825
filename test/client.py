"""Starts the built server and calls it, for the scripts in this folder."""
import http.client, json, os, subprocess, time, uuid

PORT = int(os.environ["PORT"])
PASSWORD = "a-long-password"


class Client:
    cookie = ""

    def call(self, route, **arguments):
        connection = http.client.HTTPConnection("127.0.0.1", PORT, timeout=30)
        headers = {
            "Content-Type": "application/json",
            "Origin": f"http://127.0.0.1:{PORT}",
            "Idempotency-Key": str(uuid.uuid4()),
            "Cookie": self.cookie,
        }
        connection.request("POST", f"/_calls/{route}", json.dumps(arguments), headers)
        reply = connection.getresponse()
        body = reply.read()
        assert reply.status == 200, (route, reply.status, body)
        self.cookie = reply.getheader("Set-Cookie", self.cookie).split(";")[0]
        return json.loads(body)


def signed_in(address):
    client = Client()
    client.call("account/sign_in", email=address, password=PASSWORD)
    return client


def wait_for(find):
    for _ in range(600):
        try:
            return find()
        except (OSError, IndexError):
            time.sleep(0.05)
    return find()


def start(**settings):
    log = open("server.log", "a")
    server = subprocess.Popen(
        [os.environ["PROGRAM"]], env={"PORT": str(PORT), **settings}, stdout=log, stderr=log
    )
    wait_for(http.client.HTTPConnection("127.0.0.1", PORT).connect)
    return server
