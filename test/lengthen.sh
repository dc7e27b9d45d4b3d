# Makes the largest files that the program takes. This includes helpers.sh.
. "$(dirname "$0")"/helpers.sh

max_file_bytes=65536

# The four lines of any panel in panels/ fit in 96 bytes, which leaves the rest for more digits.
extra_digits=$((max_file_bytes - 96))

# lengthen PANEL COORDINATES SEED
# Prints the panel in just max_file_bytes, by sharing out random digits among the coordinates whose
# names, such as "red y", match the pattern COORDINATES. Blank lines fill what's left. The white's
# digits don't depend on the seed, so that two panels can go on sharing a white.
lengthen() {
  awk -v pattern="$2" -v seed="$3" -v extra_digits="$extra_digits" '
    function digits(name,  text, at) {
      if (name !~ pattern) return ""
      for (at = 0; at < int(extra_digits / matches); at++) text = text int(rand() * 10)
      return text
    }
    BEGIN {
      split("red x,red y,green x,green y,blue x,blue y,white x,white y", names, ",")
      for (at in names) if (names[at] ~ pattern) matches++
    }
    /^#/ { next }
    { srand($1 == "white" ? 1 : seed + NR); print $1, $2 digits($1 " x"), $3 digits($1 " y") }
  ' "$1" > lengthened
  [ "$(wc -c < lengthened)" -le "$max_file_bytes" ] || fail "$1 has no room for the digits:" "$1"
  { cat lengthened; yes ''; } | head -c "$max_file_bytes"
}

# write_long_source PANEL COORDINATES
# write_long_target PANEL COORDINATES
# These write the files source and target, each with digits of its own.
write_long_source() { lengthen "$1" "$2" 100 > source; }
write_long_target() { lengthen "$1" "$2" 200 > target; }
