#!/usr/bin/env python3
"""Runs the built program, $PROGRAM, against a real HTTP issuer, in an empty folder."""
import collections
import contextlib
import http.server
import json
import os
import resource
import shutil
import socket
import ssl
import subprocess
import threading
import time
import urllib.parse
from concurrent.futures import ThreadPoolExecutor


class Issuer(http.server.ThreadingHTTPServer):
    """Every renewal token is single-use, and an account's client_id is its name."""

    request_queue_size = 128

    def __init__(self, life):
        super().__init__(("127.0.0.1", 0), Handler)
        self.life = life
        self.sends_length = True
        self.lock = threading.Lock()
        self.counts = collections.Counter()
        self.in_flight = set()
        self.consumed = set()
        self.broken_rules = []
        self.asked_at = {}
        self.polls = collections.Counter()
        self.describe = None  # If it's set, each request gets a 401 with what this makes of its form.

    def use_tls(self):
        """Returns the environment in which a keeper trusts this issuer's new certificate."""
        new = "openssl req -x509 -newkey ec -pkeyopt ec_paramgen_curve:P-256 -nodes"
        for rest in [
            "-subj /CN=root -keyout root.key -out root.pem",
            "-subj /CN=issuer -keyout issuer.key -out issuer.pem -CA root.pem -CAkey root.key"
            " -addext subjectAltName=IP:127.0.0.1 -addext basicConstraints=CA:FALSE",
        ]:
            subprocess.run(f"{new} {rest}".split(), check=True, capture_output=True)
        context = ssl.SSLContext(ssl.PROTOCOL_TLS_SERVER)
        context.load_cert_chain("issuer.pem", "issuer.key")
        self.socket = context.wrap_socket(self.socket, server_side=True)
        return {**os.environ, "SSL_CERT_FILE": os.path.abspath("root.pem")}

    def answer(self, path, form):
        """Each device sign-in is approved at its second poll."""
        name = form["client_id"]
        if path == "/device":
            self.asked_at[name] = time.monotonic()
            shown = {"user_code": f"CODE-{name}", "verification_uri": "https://login.example"}
            return {"device_code": f"device.{name}", "expires_in": 600, "interval": 1, **shown}
        if "device_code" in form:
            if form["device_code"] != f"device.{name}" or time.monotonic() < self.asked_at[name] + 1:
                self.broken_rules.append(form)
            self.asked_at[name] = time.monotonic()
            self.polls[name] += 1
            if self.polls[name] == 1:
                return {"error": "authorization_pending"}
        return self.renew(form)

    def renew(self, form):
        name, renewal = form["client_id"], form.get("refresh_token")
        with self.lock:
            if name in self.in_flight or renewal in self.consumed:
                self.broken_rules.append(form)
            if renewal:
                self.consumed.add(renewal)
            self.in_flight.add(name)
            self.counts[name] += 1
            count = self.counts[name]
        time.sleep(0.02)
        with self.lock:
            self.in_flight.discard(name)
        return {
            "access_token": f"{name}.{count}." + "x" * 2000,
            "refresh_token": f"{name}.renewal.{count}." + "y" * 500,
            "expires_in": self.life,
        }


class Handler(http.server.BaseHTTPRequestHandler):
    """Keeps each connection open, so that the keeper could reuse it."""

    protocol_version = "HTTP/1.1"
    was_used = False

    def do_POST(self):
        if self.was_used:
            self.server.broken_rules.append("a connection was reused")
        self.was_used = True
        form = self.rfile.read(int(self.headers["content-length"])).decode()
        if describe := self.server.describe:
            status, reply = 401, {"error": "invalid_client", "error_description": describe(form)}
        else:
            status, reply = 200, self.server.answer(self.path, dict(urllib.parse.parse_qsl(form)))
        reply = json.dumps(reply).encode()
        self.send_response(status)
        if self.server.sends_length:
            self.send_header("content-length", len(reply))
        else:
            self.send_header("connection", "close")
        self.end_headers()
        self.wfile.write(reply)

    def log_message(self, *_):
        pass


class Keeper:
    def __init__(self, folder):
        self.folder = folder

    def command(self, *words, line=""):
        arguments = [os.environ["PROGRAM"], self.folder, *words]
        return subprocess.run(arguments, input=line, capture_output=True, text=True, timeout=90)

    def output(self, *words, line=""):
        result = self.command(*words, line=line)
        assert result.returncode == 0, result
        return result.stdout

    def read(self, name):
        with open(f"{self.folder}/tokens/{name}.json") as file:
            return json.load(file)

    def start(self, **options):
        with open(f"{self.folder}/log", "a") as log:
            options.setdefault("stderr", log)
            self.process = subprocess.Popen([os.environ["PROGRAM"], self.folder, "run"], **options)
        wait_until(lambda: self.command("status").returncode in (0, 3))


def wait_until(condition):
    deadline = time.monotonic() + 90
    while not condition():
        assert time.monotonic() < deadline, "it never happened"
        time.sleep(0.05)


@contextlib.contextmanager
def running(folder, parents, life, scheme="http", **options):
    """Starts an issuer and a keeper. `parents` maps each account's name to its parent, or None."""
    issuer = Issuer(life)
    if scheme == "https":
        options["env"] = issuer.use_tls()
    threading.Thread(target=issuer.serve_forever, daemon=True).start()
    url = f"{scheme}://127.0.0.1:{issuer.server_port}"
    accounts = [
        {
            "name": name,
            "client_id": name,
            "issuer": f"{url}/token",
            "parent": parent,
            "device_url": None if parent else f"{url}/device",
        }
        for name, parent in parents.items()
    ]
    os.makedirs(folder)
    with open(f"{folder}/config.json", "w") as file:
        json.dump({"accounts": accounts}, file)

    keeper = Keeper(folder)
    try:
        keeper.start(**options)
        yield issuer, keeper
        keeper.process.terminate()
        assert keeper.process.wait(60) == 0
        assert not issuer.broken_rules, issuer.broken_rules
    finally:
        keeper.process.kill()
        issuer.shutdown()


def readers_see_whole_files_in_order():
    with running("short", {"mail": None, "inbox": "mail"}, life=2) as (issuer, keeper):
        keeper.output("sign-in", "mail", line="first\n")
        keeper.output("get", "inbox")

        def four_renewals_were_seen():
            for _ in range(200):
                child, parent = keeper.read("inbox"), keeper.read("mail")
                assert child["expires_at"] <= parent["expires_at"]
            return issuer.counts["inbox"] >= 4

        wait_until(four_renewals_were_seen)


def demands_merge_and_outlast_a_kill():
    # This path is too long for a plain socket address.
    with running(os.path.abspath("long" * 30), {"mail": None}, life=3600) as (issuer, keeper):
        keeper.output("sign-in", "mail", line="first\n")
        first = keeper.output("get", "mail")
        with ThreadPoolExecutor(50) as pool:
            tokens = set(pool.map(lambda _: keeper.output("replace", "mail", line=first), range(50)))
        assert len(tokens) == 1 and issuer.counts["mail"] == 2

        assert keeper.command("run").returncode == 1
        keeper.process.kill()
        keeper.process.wait()
        keeper.start()
        assert keeper.output("replace", "mail", line=tokens.pop()).startswith("mail.3.")

        for name in ["state", "state/vault.json", "tokens/mail.json"]:
            assert os.stat(f"{keeper.folder}/{name}").st_mode & 0o077 == 0, name

        # The operator can share a token's file with a group.
        os.chmod(f"{keeper.folder}/tokens/mail.json", 0o640)
        keeper.output("replace", "mail", line=keeper.output("get", "mail"))
        assert os.stat(f"{keeper.folder}/tokens/mail.json").st_mode & 0o777 == 0o640


def a_deleted_folder_is_put_back():
    with running("deleted", {"mail": None, "inbox": "mail"}, life=3600) as (issuer, keeper):
        keeper.output("sign-in", "mail", line="first\n")
        keeper.output("get", "inbox")
        before = [keeper.read("mail"), keeper.read("inbox")]
        shutil.rmtree("deleted/tokens")
        wait_until(lambda: os.path.exists("deleted/tokens/inbox.json"))
        assert [keeper.read("mail"), keeper.read("inbox")] == before
        assert issuer.counts == {"mail": 1, "inbox": 1}
        assert os.stat("deleted/tokens").st_mode & 0o077 == 0

        # This keeper finds the folder there when it starts.
        keeper.process.kill()
        keeper.process.wait()
        keeper.start()
        wait_until(lambda: keeper.output("status").count(" ok ") == 2)
        os.rename("deleted/tokens", "deleted/moved")
        wait_until(lambda: os.path.exists("deleted/tokens/inbox.json"))
        assert keeper.read("mail") == before[0]


def a_thousand_files_stay_shared_when_their_parents_is_lost():
    children = [f"c{i}" for i in range(1000)]
    parents = {"mail": None, **dict.fromkeys(children, "mail")}
    with running("shared", parents, life=3600) as (_, keeper):
        keeper.output("sign-in", "mail", line="first\n")
        wait_until(lambda: keeper.output("status").count(" ok ") == 1001)
        keeper.process.terminate()
        keeper.process.wait()
        for name in children:
            os.chmod(f"shared/tokens/{name}.json", 0o640)
        os.remove("shared/tokens/mail.json")

        keeper.start()
        for name in children:
            wait_until(lambda: keeper.read(name)["access_token"].startswith(f"{name}.2."))
            assert os.stat(f"shared/tokens/{name}.json").st_mode & 0o777 == 0o640
        assert os.stat("shared/tokens/mail.json").st_mode & 0o777 == 0o600


def a_log_that_nobody_reads_holds_nothing_up():
    _unread, log = os.pipe()
    with running("unread", {"mail": None}, life=3600, stderr=log) as (_, keeper):
        os.set_blocking(log, False)
        with contextlib.suppress(BlockingIOError):
            while True:
                os.write(log, b"x")
        os.set_blocking(log, True)

        keeper.output("sign-in", "mail", "--wait", "20s", line="first\n")
        assert keeper.read("mail")["access_token"].startswith("mail.1.")


def an_https_reply_may_end_with_its_connection():
    with running("https", {"mail": None}, life=3600, scheme="https") as (issuer, keeper):
        keeper.output("sign-in", "mail", line="first\n")

        # Like many servers, Python's closes the connection without TLS's close_notify.
        issuer.sends_length = False
        first = keeper.output("get", "mail")
        assert keeper.output("replace", "mail", line=first).startswith("mail.2.")


def callers_that_gave_up_leave_room_for_others():
    def limit_files():
        resource.setrlimit(resource.RLIMIT_NOFILE, (128, 128))  # That leaves room for 64 callers.

    accounts = {"mail": None, "docs": None}
    with running("crowded", accounts, life=3600, preexec_fn=limit_files) as (issuer, keeper):
        keeper.output("sign-in", "docs", line="first\n")
        issuer.life = 0
        assert keeper.command("sign-in", "mail", "--wait", "1s", line="second\n").returncode == 1
        for _ in range(80):
            with socket.socket(socket.AF_UNIX) as caller:
                caller.connect("crowded/state/socket")
                caller.sendall(b'{"about": {"name": "mail", "action": "get", "wait": 3600}}\n')

        assert keeper.output("get", "docs", "--wait", "5s").startswith("docs.1.")


def a_code_is_shown_at_once_through_a_pipe():
    with running("device", {"mail": None}, life=3600, scheme="https") as (issuer, keeper):
        arguments = [os.environ["PROGRAM"], "device", "sign-in", "mail", "--device"]
        pipes = {"stdin": subprocess.PIPE, "stdout": subprocess.PIPE}
        with subprocess.Popen(arguments, text=True, **pipes) as command:
            assert command.stdout.readline() == "open https://login.example and enter CODE-mail\n"
            assert issuer.polls["mail"] < 2
            assert command.stdout.read() == "signed in to mail\n" and command.wait() == 0

        assert keeper.read("mail")["access_token"].startswith("mail.1.")
        assert keeper.output("replace", "mail", line=keeper.output("get", "mail")).startswith("mail.2.")


def a_hundred_people_sign_in_with_codes_at_once():
    parents = {f"a{i}": f"a{i % 100}" if i >= 100 else None for i in range(1000)}
    with running("codes", parents, life=3600) as (issuer, keeper):
        with ThreadPoolExecutor(100) as pool:
            list(pool.map(lambda i: keeper.output("sign-in", f"a{i}", "--device"), range(100)))
        wait_until(lambda: keeper.output("status").count(" ok ") == 1000)
        assert issuer.counts == collections.Counter(parents.keys())
        assert set(issuer.polls.values()) == {2}


def a_thousand_accounts_are_served():
    parents = {f"a{i}": f"a{i % 100}" if i >= 100 else None for i in range(1000)}
    with running("large", parents, life=3600) as (issuer, keeper):
        with ThreadPoolExecutor(20) as pool:
            list(pool.map(lambda i: keeper.output("sign-in", f"a{i}", line=f"r{i}"), range(100)))
        wait_until(lambda: keeper.output("status").count(" ok ") == 1000)
        assert issuer.counts == collections.Counter(parents.keys())


def the_longest_description_takes_one_line_and_keeps_the_token():
    with running("described", {"mail": None}, life=3600) as (issuer, keeper):
        # The reply is just under the HTTP client's limit of 16 MiB.
        issuer.describe = lambda form: f"Bad form:\r\n{form}" + " " * 16_000_000 + "\x1b" + "é" * 200
        result = keeper.command("sign-in", "mail", "--wait", "5s", line="a+b/c= ~*é\n")
        shown = "Bad form: grant_type=refresh_token&refresh_token=...&client_id=mail " + "é" * 110
        end = f'401 invalid_client; the issuer says "{shown}..."\n'
        assert result.returncode == 1 and result.stderr.endswith(end), result
        status = keeper.output("status")
        assert status.endswith(end) and status.count("\n") == 1
        with open("described/log") as log:
            assert f"account mail: not renewed: the issuer answered {end}" in log.read()


def fifty_untried_pastes_are_kept_and_hidden():
    with running("pasted", {"mail": None}, life=3600) as (issuer, keeper):
        tokens = [f"{i}//" + os.urandom(1000).hex() for i in range(50)]
        issuer.describe = lambda _: f"Not ({tokens[0][-30:].upper()})"

        # A paste is dropped if its command ends while another's request is in flight.
        def paste(token):
            return "has no new token yet" in keeper.command(*words, line=token).stderr

        words = ["sign-in", "mail", "--wait", "2s"]
        with ThreadPoolExecutor(50) as pool:
            list(pool.map(lambda token: wait_until(lambda: paste(token)), tokens))
        wait_until(lambda: keeper.output("status").endswith('says "Not (...)"\n'))
        with open("pasted/state/vault.json") as file:
            vault = file.read()
        assert all(token in vault for token in tokens)

        issuer.describe = None
        keeper.output("sign-in", "mail", line="last\n")
        with open("pasted/state/vault.json") as file:
            assert "//" not in file.read().replace("http://", "")


def a_thousand_failures_are_quoted_without_their_tokens():
    parents = {f"a{i}": f"a{i % 100}" if i >= 100 else None for i in range(1000)}
    with running("quoted", parents, life=3600) as (issuer, keeper):
        with ThreadPoolExecutor(20) as pool:
            list(pool.map(lambda i: keeper.output("sign-in", f"a{i}", line=f"r{i}"), range(100)))
        wait_until(lambda: keeper.output("status").count(" ok ") == 1000)

        # A start renews every child.
        issuer.describe = lambda form: f"No good: {urllib.parse.parse_qs(form)['subject_token'][0]}"
        keeper.process.kill()
        keeper.process.wait()
        keeper.start()
        wait_until(lambda: keeper.output("status").count('says "No good: ..."\n') == 900)
        with open("quoted/log") as log:
            assert "xxx" not in log.read()


readers_see_whole_files_in_order()
demands_merge_and_outlast_a_kill()
a_deleted_folder_is_put_back()
a_thousand_files_stay_shared_when_their_parents_is_lost()
a_log_that_nobody_reads_holds_nothing_up()
an_https_reply_may_end_with_its_connection()
callers_that_gave_up_leave_room_for_others()
a_code_is_shown_at_once_through_a_pipe()
a_hundred_people_sign_in_with_codes_at_once()
a_thousand_accounts_are_served()
the_longest_description_takes_one_line_and_keeps_the_token()
fifty_untried_pastes_are_kept_and_hidden()
a_thousand_failures_are_quoted_without_their_tokens()
