#!/bin/sh
# The list never leaves the browser. The claim in app.stet covers the Stet code, and this looks at
# what that can't see: the built document, its style sheets and its content policy.
set -eu
document="$SITE/index.html"

refuse() {
  echo "$1" >&2
  exit 1
}

policy=$(sed -n 's/.*http-equiv="Content-Security-Policy" content="\([^"]*\)".*/\1/p' "$document")
case "$policy" in
  "default-src 'none';"*) ;;
  *) refuse "The document has no content policy that starts by refusing everything." ;;
esac

# Each directive's first word is its name, and the rest are what it allows.
hosts=$(echo "$policy" | tr ';' '\n' | awk '{ for (i = 2; i <= NF; i++) print $i }' |
  grep -v -x -E "'(none|self|script|unsafe-inline|sha256-[^']+)'|data:|blob:" || true)
[ -z "$hosts" ] || refuse "The content policy allows more than the page's own site: $hosts"

# A style that loads an address could tell the site which elements are on the page.
loads=$(grep -o -E '@import[^;]*|url\([^)]*' "$document" | grep -v -E '^url\("?(#|data:)' || true)
[ -z "$loads" ] || refuse "A style loads an address: $loads"

addresses=$(grep -o -E ' (src|href)="[^"]*"' "$document" |
  grep -v -E '="(/assets/main-[A-Z0-9]+\.js|data:[^"]*)"' || true)
[ -z "$addresses" ] || refuse "The document loads more than the page's own script: $addresses"
