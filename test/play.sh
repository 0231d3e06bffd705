#!/bin/sh
# Starts the built server, opens its first screen in Chromium, and saves a picture in tmp/frames.png.
# It fails on a 500, or if the page is blank, or logs or throws an error.
# It's skipped if Chromium doesn't start. To have it fail instead, as in CI, remove --skip-without-chromium.
cd "$(dirname "$0")/.." || exit

# Chromium's helpers may still be writing its profile when screenshots.mjs removes that, which fails
# with ENOTEMPTY. So have Chromium keep its profile in a folder that this script removes instead.
if REAL_CHROME=$(command -v "${CHROME:-${CHROME_PATH:-chromium}}"); then
  scratch=$(mktemp -d) || exit
  trap 'rm -rf "$scratch" 2>/dev/null || { sleep 1; rm -rf "$scratch"; }' EXIT
  cat > "$scratch/chromium" <<'END'
#!/bin/sh
for flag; do
  shift
  case $flag in --user-data-dir=*) flag="--user-data-dir=${0%/*}/profile" ;; esac
  set -- "$@" "$flag"
done
exec "$REAL_CHROME" "$@"
END
  chmod +x "$scratch/chromium"
  export REAL_CHROME CHROME="$scratch/chromium"
fi

node "$STET_ROOT/web/browser/screenshots.mjs" --skip-without-chromium "$PROGRAM" tmp/frames.png
