#!/usr/bin/env bash
set -eu
# However some of a panel's lines reach the program, and however many there are, --out leaves that panel
# alone. It still saves over its own earlier map or report.

# Each of these sends the file `part` to the program in its own way.
piped() { cat part | "$PROGRAM" "$@"; }
piped_by_name() { cat part | "$PROGRAM" /dev/stdin "$@"; }
substituted() { "$PROGRAM" <(cat part) "$@"; }
named() { "$PROGRAM" part "$@"; }
redirected() { "$PROGRAM" "$@" < part; }
partly_read() { { read -r _; "$PROGRAM" "$@"; } < part; }
descriptor() { "$PROGRAM" /dev/fd/3 "$@" 3< part; }
here_string() { "$PROGRAM" "$@" <<< "$(cat part)"; }
here_document() {
  "$PROGRAM" "$@" << END
$(cat part)
END
}

routes=(piped piped_by_name substituted named redirected partly_read descriptor here_string here_document)
failed=0

wrong() {
  echo "$route, $count lines, $product: $1"
  failed=1
}

# Bash sends a small here-string through a pipe, and a large one through a file.
for count in 100 9000; do
  seq "$count" | sed 's/.*/v&: A B C/' > original
  grep -v '^v7:' original > part
  for product in map report; do
    options=()
    if [ "$product" = report ]; then options=(--report); fi

    for route in "${routes[@]}"; do
      cp original panel
      code=0
      "$route" "${options[@]}" --out panel 2> err || code=$?
      cmp -s original panel || wrong "the panel was overwritten"
      [ "$code" = 2 ] && grep -q "which the $product would overwrite" err || wrong "it wasn't refused"

      "$PROGRAM" original "${options[@]}" --out saved
      "$route" "${options[@]}" --out saved || wrong "it wasn't saved over an earlier one"
      "$route" "${options[@]}" | cmp -s saved - || wrong "what was saved isn't what's printed"
    done
  done
done

exit "$failed"
