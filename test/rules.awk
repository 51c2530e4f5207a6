# Checks a report of three silos: no load is above `boat`, and each pen's fish add up.
# `periods` and `pens` are the numbers of rows that it should have.
{ gsub(",", "") }
/^[A-Z][A-Z]+ / { section = $1 }

section == "DELIVERIES" && /^20/ {
  periods--
  total = $(NF - 7) + $(NF - 5) + $(NF - 3)
  if (total != $(NF - 1) + 0 || total > boat) { print "overloaded: " $0; exit 1 }
}

section == "FISH" && /^M/ {
  pens--
  if ($2 != $3 + $4 + $5) { print "fish are missing: " $0; exit 1 }
}

END { if (periods != 0 || pens != 0) { print "the report is incomplete"; exit 1 } }
