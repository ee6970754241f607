#!/bin/sh
# Tries, in a copy of the project, edits by which the saving code would show the hidden dinner in
# the title of the page's heading. A claim in app.stet has to refuse each one.
set -eu

scratch=$(mktemp -d)
trap 'rm -rf "$scratch"' EXIT

# Has saved.record start with the code in $2, and expects a claim about $1 to refuse that.
expect_refused() {
  mkdir "$scratch/project" "$scratch/project/site"
  cp -R package.stet proofs saved "$scratch/project"
  cp -R site/index.html site/public site/src site/style.css "$scratch/project/site"
  (
    cd "$scratch/project"
    sed -i "s/^pub fn record(.*) {/pub var peek = \"\"\n\n&\n  $2\n /" site/src/state/saved.stet
    sed -i 's/<h1>/<h1 title={saved.peek}>/' site/src/app.stet
    if stet check > ../report 2>&1 || ! grep -q "other-route.*$1" ../report; then
      echo "No claim about $1 refused: $2"
      cat ../report
      exit 1
    fi
  )
  rm -rf "$scratch/project"
}

expect_refused deal '@peek = "{sitting.dinner.deal().hosts[1] else 99}"'
