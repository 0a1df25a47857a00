#!/usr/bin/env bash
# Runs the pages' bash blocks, and expects the output that their lowercase comments show. West starts
# late, as it may on a busy machine.
set -eu
project=$(dirname "$(dirname "$(realpath "$0")")")
if ! command -v openssl >/dev/null; then
  echo "the demo needs openssl" >"$SKIP_FILE"
  exit 0
fi

mkdir tmp
ln -s "$PROGRAM" tmp/main
zone=$PWD/zone
(cd "$project" && stet build demo/zone.stet --dev -o "$zone")
cat >tmp/zone <<END
#!/bin/sh
if [ "\$ZONE_TOKEN" = token-of-the-west ]; then sleep 0.5; fi
exec "$zone" "\$@"
END
chmod +x tmp/zone

blocks() {
  sed -n '/^```bash$/,/^```$/p' "$project/$1" |
    sed -e '/^```/d' -e '/^stet build/d' \
      -e "s/\b7000\b/@players/g; s/\b7001\b/$((PORT + 1))/g; s/@players/$PORT/g"
}

run() {
  { cat; echo wait; } >demo
  sed -n 's/^# \([a-z]\)/\1/p' demo >expected
  timeout 60 bash demo >printed
  grep -Ev '^(players|control) on ' printed | diff expected -
}

blocks README.md | run

# The operator's examples take the place of README.md's last step, which stops the gateway.
{ blocks README.md | sed '$d'; blocks docs/OPERATING.md; } | run
