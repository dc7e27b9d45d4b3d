# A helper for the scripts that run the largest files.

# Prints a panel in just 65536 bytes, by sharing out more digits among the coordinates that match a
# pattern. The white gets the same ones in every file.
lengthen() {
  awk -v seed="$2" -v pattern="$3" -v count="$4" '
    function digits(name,  text, at) {
      if (name !~ pattern) return ""
      for (at = 0; at < count; at++) text = text int(rand() * 10)
      return text
    }
    /^#/ { next }
    { srand($1 == "white" ? 1 : seed + NR); print $1, $2 digits($1 " x"), $3 digits($1 " y") }
  ' "$1" > lengthened
  [ "$(wc -c < lengthened)" -le 65536 ]
  { cat lengthened; yes ''; } | head -c 65536
}
