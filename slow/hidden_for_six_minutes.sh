#!/bin/sh
# Runs test/hidden_tabs.mjs in a Chromium that slows hidden tabs when it usually would. Run
# `stet build` first.
cd "$(dirname "$0")/.." || exit
exec test/hidden_tabs.mjs 360
