#!/bin/sh
# The report on 100,000 issues of ten alloys each, which takes over a minute. As for a script in
# test/, PROGRAM is the built program, PORT is a free port and DATABASE_URL is an empty database.
exec "$(dirname "$0")/../test/large_report.py" 10
