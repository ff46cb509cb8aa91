"""Drives the built site in Chromium, for faults that a page test can't cause."""
import contextlib, fcntl, functools, http.server, json, os, signal, subprocess, tempfile
import threading, time


class QuietHandler(http.server.SimpleHTTPRequestHandler):
    def log_message(self, *_):
        pass


class Tab:
    def __init__(self, commands, replies, address):
        self.commands, self.replies, self.address = commands, replies, address
        self.unread, self.last_id, self.session = b"", 0, {}
        target = self.call("Target.createTarget", url="about:blank")
        self.session = self.call("Target.attachToTarget", flatten=True, **target)
        self.call("Page.enable")

    def send(self, method, **params):
        self.last_id += 1
        command = {"id": self.last_id, "method": method, "params": params, **self.session}
        os.write(self.commands, json.dumps(command).encode() + b"\0")
        return self.last_id

    def call(self, method, **params):
        sent = self.send(method, **params)
        while True:
            while b"\0" not in self.unread:
                more = os.read(self.replies, 65536)
                assert more, "Chromium has gone"
                self.unread += more
            line, self.unread = self.unread.split(b"\0", 1)
            reply = json.loads(line)
            if reply.get("method") == "Page.javascriptDialogOpening":
                self.send("Page.handleJavaScriptDialog", accept=True)
            if reply.get("id") == sent:
                assert "error" not in reply, reply
                return reply["result"]

    def run(self, script):
        answer = self.call(
            "Runtime.evaluate", expression=script, returnByValue=True, awaitPromise=True)
        assert "exceptionDetails" not in answer, answer
        return answer["result"].get("value")

    def visit(self, first_script=""):
        added = self.call("Page.addScriptToEvaluateOnNewDocument", source=first_script)
        self.run("document.body.replaceChildren()")
        self.call("Page.navigate", url=self.address)
        self.wait_for(".welcome")
        self.call("Page.removeScriptToEvaluateOnNewDocument", **added)

    def texts(self, selector):
        return self.run(f"[...document.querySelectorAll({selector!r})].map(e => e.textContent)")

    def wait_until(self, condition):
        deadline = time.monotonic() + 120
        while not self.run(condition):
            assert time.monotonic() < deadline, f"it never happened that {condition}"
            time.sleep(0.05)

    def wait_for(self, selector):
        self.wait_until(f"document.querySelector({selector!r}) != null")

    def click(self, selector):
        self.wait_for(selector)
        self.run(f"document.querySelector({selector!r}).click()")


@contextlib.contextmanager
def open_device():
    """Gives a function that starts the browser, each time with what it saved before."""
    handler = functools.partial(QuietHandler, directory=os.environ["SITE"])
    server = http.server.ThreadingHTTPServer(("127.0.0.1", 0), handler)
    threading.Thread(target=server.serve_forever, daemon=True).start()
    with tempfile.TemporaryDirectory(ignore_cleanup_errors=True) as profile:
        yield functools.partial(start_browser, f"http://127.0.0.1:{server.server_port}/", profile)


@contextlib.contextmanager
def start_browser(address, profile, *flags, ends_killed=False):
    (its_input, commands), (replies, its_output) = os.pipe(), os.pipe()

    # Chromium reads commands from descriptor 3, and replies on 4.
    def plumb():
        ends = [fcntl.fcntl(end, fcntl.F_DUPFD, 5) for end in (its_input, its_output)]
        os.dup2(ends[0], 3)
        os.dup2(ends[1], 4)

    browser = subprocess.Popen(
        [os.environ.get("CHROME_PATH") or "chromium", "--headless", "--no-sandbox",
         "--disable-background-networking", "--window-size=500,500",
         "--remote-debugging-pipe", f"--user-data-dir={profile}", *flags],
        preexec_fn=plumb, close_fds=False, stderr=subprocess.DEVNULL, start_new_session=True)
    os.close(its_output)
    try:
        tab = Tab(commands, replies, address)
        yield tab
        if not ends_killed:
            tab.send("Browser.close")
            browser.wait(60)
    finally:
        # The group has just this browser's processes, any of which might finish a save.
        with contextlib.suppress(ProcessLookupError):
            os.killpg(browser.pid, signal.SIGKILL)
        browser.wait()


@contextlib.contextmanager
def open_tab(*flags):
    with open_device() as start, start(*flags) as tab:
        yield tab
