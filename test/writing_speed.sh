#!/bin/sh
# A script in Stet is built without optimizing, and the promised second is for a user's build.
set -e
stet build bench/writing.stet -o tmp/writing
tmp/writing
