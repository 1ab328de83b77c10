#!/bin/sh
# Starts the built server, opens its first screen in Chromium, and saves a picture in tmp/frames.png.
# It fails on a 500, or if the page is blank, or logs or throws an error.
# It's skipped if Chromium doesn't start. To have it fail instead, as in CI, remove --skip-without-chromium.
cd "$(dirname "$0")/.." || exit
log=$(mktemp) || exit
trap 'rm -f "$log"' EXIT

play() {
  node "$STET_ROOT/web/browser/screenshots.mjs" --skip-without-chromium "$PROGRAM" tmp/frames.png >"$log" 2>&1
  status=$?
  cat "$log"
  return $status
}

# On a busy machine, the toolchain's helper now and then fails to delete its own Chromium profile.
# That says nothing about the page, so if nothing else failed, the whole check is run once more.
only_cleanup_failed() {
  cleanup="ENOTEMPTY: directory not empty, rmdir '.*/browser-"
  grep -q "$cleanup" "$log" && ! grep FAILED "$log" | grep -qv "$cleanup"
}

play && exit
only_cleanup_failed || exit $status
play
