#!/bin/sh
# Runs the real Chromium with the same arguments, but for its profile folder. test/play.sh says why.
for argument; do
  shift
  case $argument in
    --user-data-dir=*) argument="--user-data-dir=$CHROMIUM_PROFILE" ;;
  esac
  set -- "$@" "$argument"
done
exec "$REAL_CHROMIUM" "$@"
