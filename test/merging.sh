# A helper that the scripts here and in slow/ share.

# Prints the file $1, whose weights start in column $2, on just the sieves in $3.
merge() {
  LC_ALL=C awk -F, -v first="$2" -v kept=",$3,pan," '
    NR == 1 { for (i = first; i <= NF; i++) is_kept[i] = index(kept, "," $i ",") }
    {
      line = first == 3 ? $1 "," $2 : $1
      for (i = first; i <= NF; i++) {
        sum += $i
        if (is_kept[i]) { line = line "," (NR == 1 ? $i : sprintf("%.2f", sum)); sum = 0 }
      }
      print line
    }' "$1"
}
