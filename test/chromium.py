"""Drives a headless Chromium, to see where it draws each character."""
import contextlib
import json
import os
import shutil
import subprocess

from built_server import wait_for

# Each match's characters as they stand from left to right, a line at a time, less those that
# take no room.
DRAWN = """selector => [...document.querySelectorAll(selector)].map(element => {
  const lines = [], texts = document.createTreeWalker(element, NodeFilter.SHOW_TEXT);
  while (texts.nextNode()) {
    let at = 0;
    for (const letter of texts.currentNode.data) {
      const range = new Range();
      range.setStart(texts.currentNode, at);
      range.setEnd(texts.currentNode, at += letter.length);
      const box = [...range.getClientRects()].find(box => box.width > 0);
      if (!box || /\\p{C}/u.test(letter)) continue;
      if (!lines.length || box.top > lines.at(-1).middle) {
        lines.push({ middle: box.top + box.height / 2, letters: [] });
      }
      lines.at(-1).letters.push({ x: box.x, letter });
    }
  }
  const read = line => line.letters.sort((a, b) => a.x - b.x).map(it => it.letter).join("");
  return lines.map(read).join("\\n");
})"""


class Tab:
    def __init__(self, browser):
        self.browser, self.session, self.count = browser, {}, 0
        target = self.send("Target.createTarget", url="about:blank")
        self.session = self.send("Target.attachToTarget", **target, flatten=True)

    def send(self, method, **params):
        self.count += 1
        request = dict(id=self.count, method=method, params=params, **self.session)
        self.browser.stdin.write(json.dumps(request).encode() + b"\0")
        self.browser.stdin.flush()
        while True:
            reply = json.loads(b"".join(iter(self.next_byte, b"\0")))
            if reply.get("id") == self.count:
                assert "error" not in reply, reply
                return reply["result"]

    def next_byte(self):
        byte = self.browser.stdout.read(1)
        assert byte, "Chromium has stopped"
        return byte

    def evaluate(self, code):
        return self.send("Runtime.evaluate", expression=code, returnByValue=True)["result"].get("value")

    def visit(self, person, path):
        site = os.environ["URL"].rstrip("/")
        name, value = person.cookie.split("=", 1)
        self.send("Network.setCookie", name=name, value=value, url=site, secure=name.startswith("__"))
        self.send("Page.navigate", url=site + path)
        wait_for(lambda: self.evaluate("document.readyState == 'complete' && !!document.querySelector('h1')"))

    def drawn(self, selector):
        return self.evaluate(f"({DRAWN})({json.dumps(selector)})")


@contextlib.contextmanager
def open_tab():
    program = shutil.which("chromium") or shutil.which("chromium-browser") or "google-chrome"
    flags = ["--headless", "--remote-debugging-pipe", "--user-data-dir=profile", "--window-size=1400,1000"]
    if os.environ.get("STET_NO_BROWSER_SANDBOX"):
        flags.append("--no-sandbox")

    # Chromium takes its commands on descriptor 3, and answers on 4.
    command = ["sh", "-c", 'exec "$@" 3<&0 4>&1 >chromium.log 2>&1', "sh", program, *flags]
    with subprocess.Popen(command, stdin=subprocess.PIPE, stdout=subprocess.PIPE) as browser:
        try:
            yield Tab(browser)
        finally:
            browser.terminate()
