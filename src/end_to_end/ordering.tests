// Ordering calls as printed changes only the Boat column.
import sim
import server/scenarios
import ../input { Files }
import ../samples { orders_header, silos_header }
import ./farms { any_farm, example, example_run, report_for }
import ./printed { PrintedCall, calls_in, changes_in, without_boat_column }

// Returns the rows of ordered.csv for a call, just as it's printed.
fn order_for(call: PrintedCall) -> Text {
  call.parts.map(part => "{call.date},{part.pellet_mm},{part.kg}\n").join("")
}

// Returns rows of ordered.csv for one call, which may be cancelled, too small or the wrong sizes.
fn any_order(date: Str, boat: Int) -> Text {
  ["4.5", "7", "9"]
    .map(size => "{date},{size},{sim.one_of([0, 0, Sim.below(boat / 3), boat / 3])}\n")
    .join("")
}

// Returns the date of the first pellet change that only one of the reports has.
fn first_other_change(report: Str, other: Str) -> Text? {
  (changes, others) = (changes_in(report), changes_in(other))
  unmatched = changes.filter(change => not others.has(change))
    + others.filter(change => not changes.has(change))
  unmatched.map(change => "{change.first_bytes(10)}").min()
}

// Starts a drawn farm with drawn orders for the calls that `is_ordered` picks, and then orders the
// others as printed, one more at a time, for as long as their risks are accepted.
fn expect_steady_reports(seed: u8, options: Str, is_ordered: fn(Size) -> Bool) {
  (risk, boat) = (sim.one_of([0, 10, 50]), sim.one_of([20_000, 150_000]))
  command = "farm --start 2027-01-08 --first-call 2027-01-{sim.one_of(["08", "11"])} --weeks 4 "
    + "--boat {boat} --years {sim.one_of([1, 10, 33])} --risk {risk} --seed {seed} {options}"
  var files = any_farm()
  var orders = "{orders_header}", ordered_dates = List<Text>()
  for at, call in calls_in(report_for(files, command)) {
    if is_ordered(at) {
      orders.add(any_order(call.date, boat))
      ordered_dates.push(call.date)
    }
  }

  files.ordered = orders
  printed = report_for(files, command)
  for call in calls_in(printed) {
    if ordered_dates.has(call.date) { continue }
    if call.parts.any(part => part.risk > F64(risk)) { return }

    orders.add(order_for(call))
    files.ordered = orders
    report = report_for(files, command)

    // README.md's limit for orders out of date order: a pen may move at a later call that was on
    // order already.
    if first_other_change(report, printed) is some(date) {
      expect date > call.date and ordered_dates.has(date)
      return
    }

    expect without_boat_column(report) == without_boat_column(printed)
  }
}

test "ordering the example's first five loads doesn't hold M3 back" with scenarios {
  command = "{example_run} --weeks 7"
  silos = "{silos_header}4.5,150,40000,14000\n7,500,100000,31000\n9,1500,300000,200000"
  var files = Files { ..example(), silos, ordered: none }
  printed = report_for(files, command)
  expect printed.contains("2027-02-01  2027-W05  M3   7 mm to 9 mm")

  files.ordered = orders_header + calls_in(printed)[..5].map(call => order_for(call)).join("")
  expect without_boat_column(report_for(files, command)) == without_boat_column(printed)
}

test "ordering the first calls as printed changes only the Boat column" (seed: u8) with scenarios {
  set_time_limit(120s)
  expect_steady_reports(seed, "--every {5 + Sim.below(6)}", _ => false)
}

test "after any first orders, ordering the next calls changes only the Boat column" (seed: u8)
    with scenarios {
  set_time_limit(120s)
  count = 1 + Sim.below(3)
  expect_steady_reports(seed, "--every {4 + Sim.below(4)}", at => at < count)
}

test "filling the gaps between orders changes nothing until a pen moves at one of those" (seed: u8)
    with scenarios {
  set_time_limit(120s)
  expect_steady_reports(seed, "--every {4 + Sim.below(4)}", _ => Sim.below(5) < 2)
}

test "with bags too, ordering the next calls changes only the Boat column" (seed: u8)
    with scenarios {
  set_time_limit(120s)
  (count, bag) = (Sim.below(3), sim.one_of([25, 750, 1000, 7000]))
  expect_steady_reports(seed, "--every {4 + Sim.below(4)} --bag {bag}", at => at < count)
}
