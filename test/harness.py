# What the scripts share. They run the built program against the pretend site, over real sockets.
import contextlib
import os
import pathlib
import subprocess
import sys
import time

sys.dont_write_bytecode = True
sys.path.insert(0, str(pathlib.Path(__file__).resolve().parent.parent / "demo"))
import pretend_site

os.environ.update(RECLAIMER_DIR="data", **dict.fromkeys(["LICENSE_URL", "TOOLS_URL", "NOTIFY_URL"], os.environ["URL"]))


def run(*arguments):
    return subprocess.run([os.environ["PROGRAM"], *arguments], capture_output=True, text=True, timeout=30)


def wait_for(test, seconds=30):
    deadline = time.monotonic() + seconds
    while not test():
        assert time.monotonic() < deadline, run("status").stdout[:2000]
        time.sleep(0.1)


@contextlib.contextmanager
def watching(options):
    with open("watcher.log", "a") as log:
        watcher = subprocess.Popen([os.environ["PROGRAM"], "watch", *options.split()], stderr=log)
    try:
        yield watcher
    finally:
        watcher.kill()
        watcher.wait()
