#!/bin/sh
# Starts the built server, opens its first screen in Chromium, and saves a picture in tmp/frames.png.
# It fails on a 500, or if the page is blank, or logs or throws an error.
# It's skipped if Chromium doesn't start. To have it fail instead, as in CI, remove --skip-without-chromium.
cd "$(dirname "$0")/.." || exit

# Chromium's helper processes outlive it by a moment, and still write to its profile. The tool below removes
# its profile folder in that moment, which can fail with ENOTEMPTY. So Chromium gets another, kept until the next run.
if REAL_CHROMIUM=$(command -v chromium); then
  CHROMIUM_PROFILE="$PWD/tmp/chromium_profile"
  rm -rf "$CHROMIUM_PROFILE" || exit
  PATH="$PWD/scripts/own_profile:$PATH"
  export REAL_CHROMIUM CHROMIUM_PROFILE PATH
fi

exec node "$STET_ROOT/web/browser/screenshots.mjs" --skip-without-chromium "$PROGRAM" tmp/frames.png
