#!/usr/bin/env python3
# Looks at the built site in light and dark forced colors. A page test can't turn those on or read
# the screen's pixels, so this drives Chromium itself.
import functools, http.server, json, os, subprocess, tempfile, threading, time

THEMES = ["light", "dark"]


class Files(http.server.SimpleHTTPRequestHandler):
    def log_message(self, *_):
        pass


class Tab:
    def __init__(self, chromium):
        self.chromium, self.session, self.unread = chromium, None, b""
        target = self.ask("Target.createTarget", url="about:blank")["targetId"]
        self.session = self.ask("Target.attachToTarget", targetId=target, flatten=True)["sessionId"]

    def ask(self, method, **params):
        request = {"id": 1, "method": method, "params": params}
        if self.session:
            request["sessionId"] = self.session
        self.chromium.stdin.write(json.dumps(request).encode() + b"\0")
        self.chromium.stdin.flush()
        while True:
            while b"\0" not in self.unread:
                more = self.chromium.stdout.read1()
                assert more, "Chromium has gone"
                self.unread += more
            message, self.unread = self.unread.split(b"\0", 1)
            reply = json.loads(message)
            if "id" in reply:
                assert "result" in reply, reply
                return reply["result"]

    def run(self, script):
        reply = self.ask("Runtime.evaluate", expression=script, returnByValue=True, awaitPromise=True)
        assert "exceptionDetails" not in reply, reply
        return reply["result"].get("value")

    # The window is tall enough to show a whole lesson.
    def open(self, address, width):
        self.ask("Emulation.setDeviceMetricsOverride", width=width, height=1600, deviceScaleFactor=2, mobile=False)
        self.ask("Page.navigate", url=address)
        deadline = time.monotonic() + 60
        while not self.run("document.querySelector('.handle') != null"):
            assert time.monotonic() < deadline, "the page didn't load"
            time.sleep(0.1)

    def press(self, name):
        self.run(f"[...document.querySelectorAll('button')].find(b => b.textContent.includes({name!r})).click()")

    # Takes a picture in a forced theme, or with none, for `color_at` to read.
    def look(self, theme):
        features = {
            "forced-colors": "active" if theme else "none",
            "prefers-color-scheme": theme or "light",
            "prefers-reduced-motion": "reduce",
        }
        self.ask("Emulation.setEmulatedMedia", features=[{"name": n, "value": v} for n, v in features.items()])
        picture = self.ask("Page.captureScreenshot")["data"]
        self.run(f"""(async () => {{
          const bitmap = await createImageBitmap(new Blob([Uint8Array.from(atob('{picture}'), c => c.charCodeAt(0))]))
          const pen = new OffscreenCanvas(bitmap.width, bitmap.height).getContext('2d')
          pen.drawImage(bitmap, 0, 0)
          window['seen_{theme}'] = pen
        }})()""")

    def color_at(self, theme, x, y):
        return self.run(f"[...seen_{theme}.getImageData({2 * x}, {2 * y}, 1, 1).data].slice(0, 3)")

    def box(self, selector):
        return self.run(f"document.querySelector({selector!r}).getBoundingClientRect().toJSON()")

    # The most that any pixel of each picture differs from its usual color, of 255. The stage's rounded
    # corners are left out.
    def changes(self, theme):
        return self.run(f"""[...document.querySelectorAll('.chart, .scene, .gap-chart, .legend')].map(picture => {{
          const box = picture.getBoundingClientRect()
          const part = [box.x + 4, box.y + 4, box.width - 8, box.height - 8].map(size => 2 * size)
          const [usual, forced] = [seen_None, seen_{theme}].map(pen => pen.getImageData(...part).data)
          return [picture.className, usual.reduce((most, c, i) => Math.max(most, Math.abs(c - forced[i])), 0)]
        }})""")

    # Points on the screen, a pixel or so apart, along the first part of a line.
    def along(self, selector):
        return self.run(f"""[...Array(30).keys()].map(step => {{
          const line = document.querySelector({selector!r})
          const point = line.getPointAtLength(2 + step / 3).matrixTransform(line.getScreenCTM())
          return [point.x, point.y]
        }})""")


def luminance(color):
    red, green, blue = (c / 255 / 12.92 if c <= 10 else ((c / 255 + 0.055) / 1.055) ** 2.4 for c in color)
    return 0.2126 * red + 0.7152 * green + 0.0722 * blue


def contrast(one, other):
    darker, lighter = sorted([luminance(one), luminance(other)])
    return (lighter + 0.05) / (darker + 0.05)


def check_profiles(tab, theme):
    tab.look(theme)
    real, assumed = (
        [contrast(tab.color_at(theme, x, y), tab.color_at(theme, x - 8, y)) >= 3 for x, y in tab.along(line)]
        for line in [".profile.real", ".profile.assumed"]
    )
    assert all(real), f"{theme}: the real profile isn't a plain solid line"
    assert 10 < sum(assumed) < 30, f"{theme}: the assumed profile isn't a plain dashed line"


def check_passes(tab, theme):
    tab.look(theme)
    for name in ["left", "middle", "right"]:
        dot, key = tab.box(f".{name}-pass .sounding:nth-child(31)"), tab.box(f".key.{name}-pass")
        ink, behind = (tab.color_at(theme, dot["x"], dot["y"] + down) for down in [0, 12])
        assert contrast(ink, behind) >= 3, f"{theme}: the {name} pass's dots are {ink} on {behind}"
        sample = [tab.color_at(theme, key["x"] + 2, key["y"] + down) for down in range(int(key["height"]))]
        assert ink in sample, f"{theme}: the {name} pass's key hasn't the color of its dots"
        assert contrast(ink, sample[0]) >= 3, f"{theme}: the {name} pass's key is faint"


# Between them, these draw every kind of line, handle, dot, bar and key.
TOUR = [
    "Meltwater", "Assumed", "Predict the curl", "Smile", "Match two passes", "Give up and look",
    "Spot the fault", "Wrong tide",
]


def check_every_picture(tab):
    for button in TOUR:
        tab.press(button)
        if button == "Match two passes":
            tab.run("""const slider = document.querySelector('.spacing input')
              slider.value = 240
              slider.dispatchEvent(new Event('input', {bubbles: true}))""")
        tab.look(None)
        for theme in THEMES:
            tab.look(theme)
            changes = tab.changes(theme)
            assert changes and all(most <= 8 for _, most in changes), f"{theme}, after {button}: {changes}"


def check(tab, address):
    for width in [1280, 390]:
        tab.open(address, width)
        check_every_picture(tab)

    tab.open(address, 1280)
    for lesson, check_lesson in [("Predict the curl", check_profiles), ("Spot the fault", check_passes)]:
        tab.press(lesson)
        for theme in [None] + THEMES:
            check_lesson(tab, theme)


server = http.server.ThreadingHTTPServer(("127.0.0.1", 0), functools.partial(Files, directory=os.environ["SITE"]))
threading.Thread(target=server.serve_forever, daemon=True).start()
program = os.environ.get("CHROME_PATH") or os.environ.get("CHROME") or "chromium"
with tempfile.TemporaryDirectory(ignore_cleanup_errors=True) as profile:
    # Chromium listens on descriptor 3, answers on 4, and quits when they're closed.
    command = ["sh", "-c", 'exec "$@" 3<&0 4>&1 </dev/null >/dev/null 2>&1', "sh", program]
    flags = ["--headless", "--no-sandbox", "--remote-debugging-pipe", "--disable-lcd-text", f"--user-data-dir={profile}"]
    with subprocess.Popen(command + flags, stdin=subprocess.PIPE, stdout=subprocess.PIPE) as chromium:
        check(Tab(chromium), f"http://127.0.0.1:{server.server_port}/")
