#!/bin/sh
# Runs the built program, $PROGRAM, on a real disk. It starts in an empty folder.
set -e
umask 022

"$PROGRAM" --site site init herald post
test "$(stat -c %a site/private)" = 700
test "$(stat -c %a site/public/herald)" = 755
