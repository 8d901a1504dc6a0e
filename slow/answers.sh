#!/bin/sh
# Searches all seven boxes again, to check that the page's answers are up to date. That takes about a
# minute and 3.5 GB, nearly all of it for the last box. The tests search the other six.
set -e
cd "$(dirname "$0")/.."
stet build tools/answers/main.stet
tmp/main | cmp - site/src/answers.txt
echo "The answers are up to date."
