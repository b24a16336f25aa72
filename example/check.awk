# A county checker. It reads a county on standard input, and prints its fragments and links.

function root(n) {
  while (parent[n] != n) {
    parent[n] = parent[parent[n]]
    n = parent[n]
  }
  return n
}

$1 == "precinct" {
  number[$2] = ++count
  name[count] = $2
  district[count] = $3 ""  # As a string, so that districts 1 and 01 differ.
  parent[count] = count
}

$1 == "border" && district[number[$2]] == district[number[$3]] {
  a = root(number[$2])
  b = root(number[$3])
  parent[b] = a
}

$1 == "crossing" { print "link", $2, $4 }

END {
  for (n = 1; n <= count; n++) {
    r = root(n)
    member[r, ++size[r]] = n
  }
  for (r = 1; r <= count; r++) {
    if (parent[r] != r) continue
    printf "fragment %s", district[r]
    for (i = 1; i <= size[r]; i++) printf " %s", name[member[r, i]]
    print ""
  }
}
