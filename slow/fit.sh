#!/bin/sh
# Runs test/fit.mjs with every morning, many more windows and ten sizes of text. It takes some
# fifteen minutes, from the project's top.
set -e
stet build
SITE=site/tmp/site test/fit.mjs --thorough
