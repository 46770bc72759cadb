#!/bin/sh
# An owner that tries to get around its canvas's clipping mustn't build.
set -e
mkdir -p tmp/misuse

build() {
  cat > tmp/misuse/main.stet <<END
import panes { Screen }

fn main() {
  var screen = Screen(4, 4, 0), other = Screen(9, 9, 0)
  screen.repaint((_, edit canvas) => $1)
  other.repaint((_, edit canvas) => canvas.fill(canvas.bounds, 1))
}
END
  stet build tmp/misuse/main.stet --dev -o tmp/misuse/main > tmp/misuse/log 2>&1
}

refused() {
  if build "$2" || ! grep -q "error: $1" tmp/misuse/log; then
    echo "expected $1 for: $2"
    cat tmp/misuse/log
    exit 1
  fi
}

build 'canvas.fill(canvas.bounds, 1)'
refused private-field 'canvas.frame.fill(canvas.bounds, 1)'
refused private-field '{ canvas.damage = panes.Region.of(canvas.bounds) }'
refused unmet-trait '{ _ = copy canvas }'
refused borrow-escapes 'other.repaint((_, edit inner) => swap(edit canvas, edit inner))'
