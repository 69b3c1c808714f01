# What the scripts in this folder share: starting the built server, and calling it as the page does.
import contextlib, http.client, json, os, subprocess, tempfile, time, uuid

port = int(os.environ["PORT"])
password = "a-password"


# Runs PROGRAM on empty data, with an admin and these settings. Gives the path of its log.
@contextlib.contextmanager
def server(**settings):
    with tempfile.TemporaryDirectory() as folder:
        log = f"{folder}/log"
        settings |= dict(DATA=f"{folder}/data", ADMIN_EMAIL="admin@example.com", ADMIN_PASSWORD=password)
        with open(log, "wb") as output:
            process = subprocess.Popen([os.environ["PROGRAM"]], env=os.environ | settings, stdout=output, stderr=output)
        try:
            yield log
        except BaseException:
            print("The server's log ends:", *open(log, errors="replace").readlines()[-20:], sep="  ")
            raise
        finally:
            process.terminate()
            process.wait()


# One person's session, on one connection. `slowest` has the longest time that each export took.
class Client:
    def __init__(self, cookie=""):
        self.cookie = cookie
        self.connection = http.client.HTTPConnection("127.0.0.1", port, timeout=60)
        self.slowest = {}

    # Sends a new request, and returns the reply's status and body.
    def post(self, export, **arguments):
        headers = {
            "content-type": "application/json",
            "origin": f"http://127.0.0.1:{port}",
            "idempotency-key": str(uuid.uuid4()),
        }
        if self.cookie:
            headers["cookie"] = self.cookie
        start = time.monotonic()
        self.connection.request("POST", f"/_calls/{export}", json.dumps(arguments), headers)
        reply = self.connection.getresponse()
        body = reply.read()
        self.slowest[export] = max(self.slowest.get(export, 0), time.monotonic() - start)
        if cookies := reply.headers.get_all("set-cookie"):
            self.cookie = "; ".join(cookie.split(";")[0] for cookie in cookies)
        return reply.status, body

    # Returns the result of a call that has to succeed.
    def call(self, export, **arguments):
        status, body = self.post(export, **arguments)
        assert status < 300, (export, status, body[:200])
        return json.loads(body or "null")

    def publish(self, summary):
        self.call("publishing/publish", seen=self.call("publishing/review")["proposal"], summary=summary)


def wait_for(find):
    for _ in range(300):
        try:
            if found := find():
                return found
        except ConnectionRefusedError:
            pass
        time.sleep(0.1)
    raise SystemExit("The server didn't answer.")


# Waits for the server to start.
def sign_in_admin():
    def attempt():
        admin = Client()
        admin.call("account/sign_in", email="admin@example.com", password=password)
        return admin

    return wait_for(attempt)
