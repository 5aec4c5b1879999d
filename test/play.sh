#!/bin/sh
# Starts the built server, opens its first screen in Chromium, and saves a picture in tmp/frames.png.
# It fails on a 500, or if the page is blank, or logs or throws an error.
# It's skipped if Chromium doesn't start. To have it fail instead, as in CI, remove --skip-without-chromium.
cd "$(dirname "$0")/.." || exit

# screenshots.mjs kills Chromium and at once removes its profile. Chromium's network process lives a
# moment longer and writes there, so the removal can fail with ENOTEMPTY. So Chromium gets a fresh
# profile in tmp/play instead, which stays until the next run.
if PLAY_CHROMIUM=$(command -v "${CHROME:-chromium}"); then
  rm -rf tmp/play && mkdir -p tmp/play || exit
  cat >tmp/play/chromium <<'END' || exit
#!/bin/sh
for arg; do
  shift
  case $arg in --user-data-dir=*) arg=--user-data-dir=${0%/*}/profile ;; esac
  set -- "$@" "$arg"
done
exec "$PLAY_CHROMIUM" "$@"
END
  chmod +x tmp/play/chromium || exit
  export PLAY_CHROMIUM CHROME="$PWD/tmp/play/chromium"
fi

exec node "$STET_ROOT/web/browser/screenshots.mjs" --skip-without-chromium "$PROGRAM" tmp/frames.png
