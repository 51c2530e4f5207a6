# Checks a report of three silos: no load is above `boat`, and each pen's fish add up.
# With `bag`, each load that isn't on order is whole bags of each size.
# No booking takes more than was booked, and a pen's harvested fish include those that it took.
# `periods`, `pens` and any `bookings` are the numbers of rows that it should have.
{ gsub(",", "") }
/^[A-Z][A-Z]+ / { section = $1 }

section == "DELIVERIES" && /^20/ {
  periods--
  total = $(NF - 7) + $(NF - 5) + $(NF - 3)
  if (total != $(NF - 1) + 0 || total > boat) { print "overloaded: " $0; exit 1 }
  if (bag && !/on order/ && ($(NF - 7) % bag || $(NF - 5) % bag || $(NF - 3) % bag)) {
    print "not whole bags: " $0; exit 1
  }
}

section == "BOOKED" && /^20/ {
  bookings--
  taken[$3] += $5
  if ($4 != "all" && $5 > $4 + 0) { print "too many are taken: " $0; exit 1 }
  if ($5 > 0 && !($6 <= $7 + 0 && $7 <= $8 + 0)) { print "the weights are out of order: " $0; exit 1 }
}

section == "FISH" && /^M/ {
  pens--
  if ($2 != $3 + $4 + $5) { print "fish are missing: " $0; exit 1 }
  if ($5 < taken[$1] + 0) { print "booked fish are missing: " $0; exit 1 }
}

END {
  if (periods != 0 || pens != 0 || bookings != 0) { print "the report is incomplete"; exit 1 }
}
