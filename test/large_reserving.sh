#!/bin/sh
# The large site again, with a reservation for every waiter.
exec python3 "$(dirname "$0")/large.py" --reserve
