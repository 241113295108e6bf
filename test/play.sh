#!/bin/sh
# Starts the built server, opens its first screen in Chromium, and saves a picture in tmp/frames.png.
# It fails on a 500, or if the page is blank, or logs or throws an error.

# The last line's tool deletes the profile that it gave Chromium as soon as the main process ends.
# Chromium's helpers can still be writing there, and then it fails with ENOTEMPTY. So a wrapper
# swaps that profile for one in the folder that stet made for this script.
REAL_CHROME=${CHROME:-${CHROME_PATH:-$(command -v chromium || command -v chromium-browser ||
  command -v chrome-headless-shell || command -v google-chrome)}}
: "${REAL_CHROME:?this needs Chromium, on PATH or in CHROME_PATH}"
export REAL_CHROME CHROME="$PWD/chromium" PROFILE="$PWD/profile"
cat > "$CHROME" <<'END'
#!/bin/sh
for argument; do
  shift
  case $argument in --user-data-dir=*) argument=--user-data-dir=$PROFILE ;; esac
  set -- "$@" "$argument"
done
exec "$REAL_CHROME" "$@"
END
chmod +x "$CHROME"

cd "$(dirname "$0")/.." || exit
exec node "$STET_ROOT/web/browser/screenshots.mjs" "$PROGRAM" tmp/frames.png
