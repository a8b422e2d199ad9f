#!/bin/sh
# A script in Stet is built without optimizing, and the promised second is for a user's build.
set -e
stet build bench/series.stet -o tmp/series_speed
tmp/series_speed
