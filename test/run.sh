#!/bin/sh
# Tries the built program's command line, without any services.
set -eu

"$PROGRAM" --help | grep -q watch
"$PROGRAM" --help | grep -q agree

code=0
RECLAIMER_DIR=data "$PROGRAM" watch 2> err || code=$?
test $code = 2
grep -q LICENSE_URL err
