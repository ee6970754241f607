#!/bin/sh
# Tries, in a copy of the project, edits by which the saving code would show the hidden dinner, or
# a free hint, in the title of the page's heading. A claim in app.stet has to refuse each one.
set -eu

scratch=$(mktemp -d)
trap 'rm -rf "$scratch"' EXIT

# Has saved.record run the code in $2 before it saves, and expects a claim about $1 to refuse that.
expect_refused() {
  mkdir "$scratch/project" "$scratch/project/site"
  cp -R package.stet proofs saved "$scratch/project"
  cp -R site/index.html site/public site/src site/style.css "$scratch/project/site"
  (
    cd "$scratch/project"
    sed -i "s/@slot.change(it => it.record(/$2; &/" site/src/state/saved.stet
    echo 'pub var peek = ""' >> site/src/state/saved.stet
    sed -i 's/<h1>/<h1 title={saved.peek}>/' site/src/app.stet
    if stet check > ../report 2>&1 || ! grep -q "other-route.*claim never uses [A-Za-z.]*$1" ../report; then
      echo "No claim about $1 refused: $2"
      cat ../report
      exit 1
    fi
  )
  rm -rf "$scratch/project"
}

expect_refused Dinner.deal '@peek = "{sitting.dinner.deal().hosts[1] else 99}"'
expect_refused Round.finish \
  'var spare = sitting.replay(); spare.finish(); @peek = "{spare.misplaced()?.size else 99}"'
expect_refused hint_for \
  'var spare = sitting.replay(); @peek = "{spare.take_hint()?.reason.size else 99}"'
