#!/usr/bin/env bash
set -eu
# However some of a panel's lines reach the program, and however many there are, --out leaves that panel
# alone. It still saves over its own earlier map or report.

# Each of these sends the file $source to the program in its own way.
piped() { cat "$source" | "$PROGRAM" "$@"; }
piped_by_name() { cat "$source" | "$PROGRAM" /dev/stdin "$@"; }
substituted() { "$PROGRAM" <(cat "$source") "$@"; }
named() { "$PROGRAM" "$source" "$@"; }
redirected() { "$PROGRAM" "$@" < "$source"; }
partly_read() { { read -r _; "$PROGRAM" "$@"; } < "$source"; }
descriptor() { "$PROGRAM" /dev/fd/3 "$@" 3< "$source"; }
here_string() { "$PROGRAM" "$@" <<< "$(cat "$source")"; }
here_document() {
  "$PROGRAM" "$@" << END
$(cat "$source")
END
}

routes=(piped piped_by_name substituted named redirected partly_read descriptor here_string here_document)
failed=0

wrong() {
  echo "$source, $route, $count lines, $product: $1"
  failed=1
}

# The input is the panel itself or is made from it, and --out names the panel or a link to it.
check_refusing() {
  for source in panel part reordered; do
    for out in panel link; do
      cp original panel
      code=0
      "$route" "${options[@]}" --out "$out" 2> err || code=$?
      cmp -s original panel || wrong "--out $out overwrote the panel"
      [ "$code" = 2 ] && grep -q "which the $product would overwrite" err || wrong "--out $out wasn't refused"
    done
  done
}

check_saving() {
  source=part
  cp earlier saved
  "$route" "${options[@]}" --out saved || wrong "it wasn't saved over an earlier one"
  "$route" "${options[@]}" | cmp -s saved - || wrong "what was saved isn't what's printed"

  # Only partly_read leaves a line out.
  [ "$route" = partly_read ] || cmp -s saved expected || wrong "it differs from what the named file gives"
}

ln -s panel link

# Bash sends a small here-string through a pipe, and a large one through a file.
for count in 100 9000; do
  seq "$count" | sed 's/.*/v&: A B C/' > original
  grep -v '^v7:' original > part
  sort -r original > reordered
  for product in map report; do
    options=()
    if [ "$product" = report ]; then options=(--report); fi

    "$PROGRAM" original "${options[@]}" --out earlier
    "$PROGRAM" part "${options[@]}" > expected
    for route in "${routes[@]}"; do
      check_refusing
      check_saving
    done
  done
done

exit "$failed"
