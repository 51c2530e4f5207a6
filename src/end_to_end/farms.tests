// The farms that the tests in this folder start from, and how they run the command on one.
import sim
import server/scenarios { CommandResult, run_command }
import ../input { Files }
import ../main
import ../samples {
  arrivals_header, booked_header, handling_header, monthly_readings, pens_header, silos_header,
}

// Runs the real main on a new simulated machine, which has these files in a folder named farm.
pub fn run(files: Files, arguments: Str) -> CommandResult {
  var result = CommandResult {}
  scenarios.run(main.main, autostart: false, () => {
    write_if_there("pens.csv", files.pens)
    write_if_there("silos.csv", files.silos)
    write_if_there("appetite.csv", files.appetite)
    write_if_there("temperatures.csv", files.temperatures)
    write_if_there("handling.csv", files.handling)
    write_if_there("ordered.csv", files.ordered)
    write_if_there("booked.csv", files.booked)
    result = run_command(arguments)
  })

  result
}

fn write_if_there(name: Str, contents: Str?) {
  if contents is some(text) { scenarios.write_file("farm/{name}", text) }
}

// Returns what a run prints, and expects it to succeed.
pub fn report_for(files: Files, arguments: Str) -> Text {
  result = run(files, arguments)
  expect result.exit_code == 0 and result.stderr == ""
  result.stdout
}

// How a run ends if it finds a mistake in the files or the dates.
pub fn refusal(message: Str) -> CommandResult {
  CommandResult { exit_code: 1, stderr: "feedcast: {message}\n" }
}

// These arguments start on a Monday.
pub const three_weeks = "farm --start 2027-01-04 --weeks 3 --years 3"
pub const large_boat = "farm --start 2027-01-04 --boat 100000"

// A farm with these rows that can be worked out by hand: the sea is always 8 °C, and the fish eat
// 1% of their weight a day and gain all of it.
pub fn farm_of(pens: [Str], silos: [Str], header: Str = pens_header) -> Files {
  Files {
    pens: header + pens.join("\n"),
    silos: silos_header + silos.join("\n"),
    appetite: "weight_g,fcr,8\n1000,1,1\n",
    temperatures: monthly_readings([2025, 2026], _ => 8),
    handling: none,
  }
}

// The first week's feed is 10 t × (1.01^7 - 1), or 722 kg, and the second's is 774 kg. The fish
// pass 1,150 g on the 15th day, when they eat 115 kg, and are harvested after three days of
// fasting.
pub fn small_farm() -> Files {
  farm_of(["A,10000,1000,7,1150,3,0"], ["7,500,2000,100", "9,1050,2000,0"])
}

// The pen eats 7,218 kg, 7,738 kg and 8,296 kg in its first three weeks. The usual stock lasts for
// three days.
pub fn one_pen(capacity: Int = 60_000, stock: Int = 3500) -> Files {
  farm_of(["A,100050,1000,7,5000,7,0"], ["7,500,{capacity},{stock}"])
}

// The same pen, and one on 4.5 mm that eats 1,083 kg in its first week.
pub fn two_sizes(stock_of_small: Int = 0, stock_of_large: Int = 0) -> Files {
  farm_of(
    ["A,100050,1000,7,5000,7,0", "B,50020,300,4.5,5000,7,0"],
    ["4.5,150,20000,{stock_of_small}", "7,500,60000,{stock_of_large}"],
  )
}

const example_files = embed "../../example/"

// The farm in example/.
pub fn example() -> Files {
  Files {
    pens: example_text("pens.csv"),
    silos: example_text("silos.csv"),
    appetite: example_text("appetite.csv"),
    temperatures: example_text("temperatures.csv"),
    handling: example_text("handling.csv"),
    ordered: example_text("ordered.csv"),
  }
}

pub fn example_text(file: Str) -> Text {
  (_, bytes) =
    example_files.first_where(((name, _)) => name == file) else panic("the example has that file")
  bytes.utf8_lossy()
}

// README.md runs the example with these arguments.
pub const example_run = "farm --start 2027-01-08 --first-call 2027-01-11 --boat 150000"

// Pens that are near or past a larger size, and silos that hold from none to plenty of it. Some
// pens arrive late, and some are booked.
pub fn any_farm() -> Files {
  var pens = "{arrivals_header}", silos = "{silos_header}", booked = "{booked_header}"
  var handling = "{handling_header}"
  for pen in 0..1 + Sim.below(4) {
    grams = sim.one_of([470, 1420]) + Sim.below(100)
    pellet = sim.one_of(["4.5", "7", "9"][..1 + Int(grams >= 500) + Int(grams >= 1500)])
    pens.add("P{pen},{1 + Sim.below(200_000)},{grams},{pellet},{sim.one_of([1560, 5000])},3,1,")
    is_late = Sim.below(4) == 0
    first = if is_late { 10 + Sim.below(10) } else { 10 }
    pens.add(if is_late { "2027-01-{first}\n" } else { "\n" })
    if Sim.below(4) == 0 { booked.add(any_bookings("P{pen}", first)) }
    if Sim.below(3) == 0 {
      handling.add("P{pen},2027-01-{first + Sim.below(30 - first)},{Sim.below(15)},2\n")
    }
  }

  for size in ["4.5,150", "7,500", "9,1500"] {
    capacity = sim.one_of([30_000, 200_000])
    silos.add("{size},{capacity},{sim.one_of([0, Sim.below(30_000), capacity])}\n")
  }

  Files { ..example(), pens, silos, handling, ordered: none, booked }
}

// Returns rows of booked.csv for a pen, from a day in January on.
fn any_bookings(pen: Str, first: Int) -> Text {
  day = first + Sim.below(10)
  some_fish = "{pen},2027-01-{day},{1 + Sim.below(100_000)}\n"
  all_fish = "{pen},2027-01-{day + 1 + Sim.below(2)},all\n"
  sim.one_of([some_fish, all_fish, some_fish + all_fish])
}
