"""Returns once the pretend site is listening, or fails after ten seconds.

    python3 demo/wait_for_site.py PORT
"""
import socket
import sys
import time

for _ in range(100):
    with socket.socket() as probe:
        if probe.connect_ex(("127.0.0.1", int(sys.argv[1]))) == 0:
            sys.exit()
    time.sleep(0.1)

sys.exit("the pretend site isn't listening")
