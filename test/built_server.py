# What the scripts here share: running the built server in the current folder, and calling it.
import contextlib, http.client, json, os, re, subprocess, time

PORT = int(os.environ["PORT"])
PASSWORD = "a-password"


class Client:
    def __init__(self):
        self.headers = {"content-type": "application/json", "origin": os.environ["URL"]}
        self.connection = http.client.HTTPConnection("127.0.0.1", PORT, timeout=60)

    def post(self, route, **arguments):
        body = json.dumps(arguments, ensure_ascii=False).encode()
        self.connection.request("POST", f"/_calls/{route}", body, self.headers)
        reply = self.connection.getresponse()
        if cookie := reply.getheader("set-cookie"):
            self.headers["cookie"] = cookie.split(";")[0]
        return reply.status, json.loads(reply.read())

    def send(self, route, **arguments):
        status, result = self.post(route, **arguments)
        assert status == 200, (route, status, result)
        return result

    def download(self, path, status=200):
        self.connection.request("GET", path, headers=self.headers)
        reply = self.connection.getresponse()
        assert reply.status == status, (path, reply.status)
        return reply.read().decode("utf-8-sig")


def wait_for_log(pattern):
    for _ in range(3000):
        with open("log", errors="replace") as log:
            if found := re.search(pattern, log.read(), re.DOTALL):
                return found
        time.sleep(0.01)
    raise TimeoutError(pattern)


# Its log goes to the file "log", and so does its mail.
@contextlib.contextmanager
def running(**settings):
    with open("log", "w") as log:
        environment = os.environ | {"SMTP": "log"} | settings
        server = subprocess.Popen([os.environ["PROGRAM"]], env=environment, stdout=log, stderr=log)
    try:
        wait_for_log("listening on")
        yield
    finally:
        server.terminate()
        server.wait()
