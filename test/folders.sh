#!/bin/sh
# Names the output folder in many ways, on a real disk. Each is either saved, or refused before the
# repair with nothing written. None may get as far as saving and fail there.
set -eu

top=$PWD
cp "$(dirname "$0")"/../example/* .

# Makes place/real, which is missing, empty or an earlier run's output, and a link to it.
prepare() {
  cd "$top"
  rm -rf place
  mkdir place
  ln -s real place/link
  case $1 in
    empty) mkdir place/real ;;
    earlier) "$PROGRAM" stores.rules stores.csv sales.csv --out place/real > summary || [ $? = 1 ] ;;
  esac
  cd place
}

run() {
  rules=$1
  shift
  code=0
  "$PROGRAM" "$top/$rules" "$top/stores.csv" "$top/sales.csv" --out "$@" \
    > "$top/summary" 2> "$top/err" || code=$?
}

fail() {
  echo "$state, in $PWD, --out $1: exit $code: $(cat "$top/err")"
  exit 1
}

saved() {
  run stores.rules "$@"
  [ "$code" = 1 ] && [ -f "$1/repaired/sales.csv" ] || fail "$*"
}

# The repair can't have started if a missing file of rules goes unnoticed.
refused() {
  why=$1
  for flag in "" --replace; do
    for rules in stores.rules missing.rules; do
      before=$(ls -AliR "$top/place")
      run "$rules" "$2" $flag
      [ "$code" = 2 ] && grep -qF "gapfill: $2 $why" "$top/err" || fail "$2 $flag"
      [ "$(ls -AliR "$top/place")" = "$before" ] || fail "$2 $flag wrote something"
    done
  done
}

for state in missing empty earlier; do
  prepare $state
  for out in link link/ ./link "$top/place/link"; do refused "is a link" "$out"; done
  for out in none/new none/new/ none/deeper/new; do refused "can't be created" "$out"; done

  if [ $state = missing ]; then
    refused "can't be created" link/new
  else
    for out in real/. link/.; do refused "can't be the output folder" "$out"; done
    cd real
    for out in . ./ ..; do refused "can't be the output folder" "$out"; done
    cd ..
    saved link/new
  fi

  for out in real real/ ./real "$top/place/real"; do
    prepare $state
    saved "$out" --replace
  done
done
