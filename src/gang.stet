// The count of rods that the lashing gang has to fetch, and the sheet of where each one goes.
import ./approval { Approved }
import ./bay { Bay, Millimeters, Reach }
import ./grid { stack_name }
import ./pattern { Lashing }

spec fn reaches(reach: Reach, lashing: Lashing) -> Bool {
  reach.stack == lashing.stack
    and reach.tier == lashing.tier
    and reach.min_angle <= lashing.rod.angle <= reach.max_angle
}

fn length_of(bay: Bay, lashing: Lashing) -> Millimeters? {
  // It's the length in the first row of the bridge's table that reaches the rod, if any does.
  claim every at, reach in bay.reaches {
    if reaches(reach, lashing) and not bay.reaches[..at].any(earlier => reaches(earlier, lashing)) {
      result == some(reach.length_mm)
    }
  }

  claim (result is not none) == bay.reaches.any(reach => reaches(reach, lashing))

  bay.reach_for(lashing.stack, lashing.tier, lashing.rod.angle)?.length_mm
}

fn count_by_length(approved: Approved) -> Map<Millimeters, Int> {
  // Each length has as many rods as need it, and together that's all of them.
  claim every length: Millimeters {
    (result.get(length) else 0) == approved.pattern.lashings()
      .count(lashing => length_of(approved.bay, lashing) == some(length))
  }

  claim result.values().sum() == approved.pattern.lashings().size
  claim every _, rods in result { rods > 0 }
  claim never panics

  var counts = Map<Millimeters, Int>()
  for lashing in approved.pattern.lashings() {
    counts.increment(length_of(approved.bay, lashing) else panic("an approved rod has an eye"))
  }

  counts
}

fn shortest_first(counts: Map<Millimeters, Int>) -> List<MapEntry<Millimeters, Int>> {
  claim is_permutation(result, counts.entry_list())
  claim every j in 0..result.size {
    every i in 0..j { result[i].key < result[j].key }
  }

  counts.entry_list().sorted_by(count => count.key)
}

fn report_line(length: Str, rods: Str) -> Text { "{length.pad_start(8)} {rods.pad_start(5)}\n" }

fn count_line(count: MapEntry<Millimeters, Int>) -> Text {
  report_line("{count.key} mm", "{count.value}")
}

pub fn report(approved: Approved) -> Text {
  // It has a line for each length, from the shortest up, and then the number of rods in the
  // pattern.
  claim result
    == report_line("length", "rods")
      + shortest_first(count_by_length(approved)).map(count_line).join("")
      + report_line("total", "{approved.pattern.lashings().size}")

  counts = count_by_length(approved)
  report_line("length", "rods")
    + shortest_first(counts).map(count_line).join("")
    + report_line("total", "{counts.values().sum()}")
}

// The harm to avoid, from the gang's side: nobody is sent for a rod that's too short to be real.
pub proof fn no_short_rod_is_counted(approved: Approved) {
  claim every count in shortest_first(count_by_length(approved)) { count.key >= 1000 }
}

// Stacks go in the order of stacks.csv, each from its lowest tier up, and port before starboard.
spec fn comes_before(bay: Bay, first: Lashing, second: Lashing) -> Bool {
  if first.stack != second.stack {
    return every i, load in bay.loads {
      every j, other in bay.loads {
        if load.stack == first.stack and other.stack == second.stack { i < j }
      }
    }
  }

  if first.tier != second.tier { return first.tier < second.tier }
  first.rod.direction is :left and second.rod.direction is :right
}

fn place_on_sheet(bay: Bay, lashing: Lashing) -> (Int, Int, Bool) {
  column = bay.loads.find_where(load => load.stack == lashing.stack)
    else panic("an approved rod has a container")
  (column, lashing.tier, lashing.rod.direction is :right)
}

fn in_rigging_order(approved: Approved) -> List<Lashing> {
  claim is_permutation(result, approved.pattern.lashings())
  claim every j in 0..result.size {
    every i in 0..j { comes_before(approved.bay, result[i], result[j]) }
  }

  approved.pattern.lashings().sorted_by(lashing => place_on_sheet(approved.bay, lashing))
}

// A line of the sheet.
data Job { lashing: Lashing, length: Millimeters }

fn jobs(approved: Approved) -> List<Job> {
  claim result.map(job => job.lashing) == in_rigging_order(approved)
  claim every job in result { length_of(approved.bay, job.lashing) == some(job.length) }

  in_rigging_order(approved).map(lashing => {
    length = length_of(approved.bay, lashing) else panic("an approved rod has an eye")
    Job { lashing, length }
  })
}

fn sheet_line(stack: Str, tier: Str, pulls: Str, angle: Str, length: Str) -> Text {
  place = "{stack.pad_start(5)} {tier.pad_start(5)}"
  "{place} {pulls.pad_start(10)} {angle.pad_start(6)} {length.pad_start(8)}\n"
}

fn job_line(job: Job) -> Text {
  Lashing { stack, tier, rod } = job.lashing
  pulls = match rod.direction {
    :left => "port"
    :right => "starboard"
  }

  sheet_line(stack_name(stack), "{tier}", pulls, "{rod.angle}", "{job.length} mm")
}

fn sheet_heading(bay_name: Str) -> Text {
  "Rigging sheet for {bay_name}\n" + sheet_line("stack", "tier", "pulls", "angle", "length")
}

pub fn sheet(bay_name: Str, approved: Approved) -> Text {
  sheet_heading(bay_name) + jobs(approved).map(job_line).join("") + "\n" + report(approved)
}

// The harm to avoid, from the gang's side: a rod is left off the sheet, is on it twice, or is on it
// though nobody planned it.
pub proof fn sheet_has_each_rod_once(approved: Approved, lashing: Lashing) {
  spec is_planned = approved.pattern.cell_at(lashing.stack, lashing.tier).has(lashing.rod)
  claim jobs(approved).map(job => job.lashing).count_of(lashing) == if is_planned { 1 } else { 0 }

  lashings = approved.pattern.lashings()
  prove lashings.has(lashing) == is_planned
}

// Nor does the gang run out of a length, or have one left over, if they fetch what's counted.
pub proof fn sheet_uses_what_is_counted(approved: Approved, length: Millimeters) {
  claim jobs(approved).count(job => job.length == length)
    == (count_by_length(approved).get(length) else 0)

  prove jobs(approved).count(job => job.length == length)
    == in_rigging_order(approved).count(lashing => length_of(approved.bay, lashing) == some(length))
}
