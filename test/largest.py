#!/usr/bin/env python3
"""Runs the largest election through the built server: 25 seats, 60 candidates and full ballots."""
import http.client, json, os, random, re, subprocess, time, uuid

PORT = int(os.environ["PORT"])
MEMBERS = int(os.environ.get("MEMBERS", 20))
PASSWORD = "a-long-password"


class Client:
    cookie = ""

    def call(self, route, **arguments):
        connection = http.client.HTTPConnection("127.0.0.1", PORT, timeout=30)
        headers = {
            "Content-Type": "application/json",
            "Origin": f"http://127.0.0.1:{PORT}",
            "Idempotency-Key": str(uuid.uuid4()),
            "Cookie": self.cookie,
        }
        connection.request("POST", f"/_calls/{route}", json.dumps(arguments), headers)
        reply = connection.getresponse()
        body = reply.read()
        assert reply.status == 200, (route, reply.status, body)
        self.cookie = reply.getheader("Set-Cookie", self.cookie).split(";")[0]
        return json.loads(body)


def signed_in(address):
    client = Client()
    client.call("account/sign_in", email=address, password=PASSWORD)
    return client


def wait_for(find):
    for _ in range(600):
        try:
            return find()
        except (OSError, IndexError):
            time.sleep(0.05)
    return find()


def start(**settings):
    log = open("server.log", "a")
    server = subprocess.Popen(
        [os.environ["PROGRAM"]], env={"PORT": str(PORT), **settings}, stdout=log, stderr=log
    )
    wait_for(http.client.HTTPConnection("127.0.0.1", PORT).connect)
    return server


def mailed_codes():
    return list(dict.fromkeys(re.findall(r"/reset#([\w.-]+)", open("server.log").read())))


def invite_members(admin):
    addresses = [f"member{number}@example.com" for number in range(MEMBERS)]
    for address in addresses:
        admin.call("people/invite", name=address, email=address, role="member")
    wait_for(lambda: mailed_codes()[MEMBERS - 1])
    for code in mailed_codes():
        Client().call("reset/set_password", code=code, password=PASSWORD)
    return [signed_in(address) for address in addresses]


def hold_election(admin):
    id = admin.call("elections/create", details={"title": "Largest", "seats": 25, "cap": 3})
    for number in range(60):
        nominee = {"name": f"{number:x<100}", "employer": f"Firm {number % 10}", "statement": "語" * 1000}
        admin.call("candidates/add", id=id, nominee=nominee)
    admin.call("voting/open", id=id, seen=admin.call("elections/one", id=id)["council"], deadline=None)
    for member in invite_members(admin):
        member.call("ballots/cast", id=id, seen=[], ranking=random.sample(range(60), 60))
    admin.call("voting/close", id=id)
    return id


def sitting(admin, id):
    candidates = admin.call("elections/one", id=id)["council"]["candidates"]
    return [candidate for candidate in candidates if "sitting" in candidate["status"]]


def check_recounts(admin, id):
    for _ in range(5):
        leaver, *others = sitting(admin, id)
        admin.call("vacancies/resign", id=id, seen=leaver)
        members = sitting(admin, id)
        employers = [member["employer"]["name"] for member in members]
        assert len(members) == 25 and all(other in members for other in others)
        assert max(map(employers.count, employers)) <= 3

    counts = [count for entry in admin.call("record/entries", id=id) for count in entry["counts"]]
    assert len(counts) == 30
    for count in counts:
        for round in count["rounds"]:
            assert sum(dict(round["votes"]).values()) + round["exhausted"] == MEMBERS


random.seed(1)
server = start(ADMIN_EMAIL="admin@example.com", ADMIN_PASSWORD=PASSWORD, SMTP="log")
try:
    admin = signed_in("admin@example.com")
    id = hold_election(admin)

    # The recounts use ballots that have been read back from the disk.
    server.kill()
    server.wait()
    server = start()
    check_recounts(admin, id)
finally:
    server.kill()
    server.wait()
