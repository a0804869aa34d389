// The count of rods that the lashing gang has to fetch.
import ./approval { Approved }
import ./bay { Bay, Millimeters, Reach }
import ./pattern { Lashing }

spec fn reaches(reach: Reach, lashing: Lashing) -> Bool {
  reach.stack == lashing.stack
    and reach.tier == lashing.tier
    and reach.min_angle <= lashing.rod.angle <= reach.max_angle
}

fn length_of(bay: Bay, lashing: Lashing) -> Millimeters? {
  // It's the length in the first row of the bridge's table that reaches the rod, if any does.
  claim every at, reach in bay.reaches {
    if reaches(reach, lashing) and not bay.reaches[..at].any(earlier => reaches(earlier, lashing)) {
      result == some(reach.length_mm)
    }
  }

  claim (result is not none) == bay.reaches.any(reach => reaches(reach, lashing))

  bay.reach_for(lashing.stack, lashing.tier, lashing.rod.angle)?.length_mm
}

fn count_by_length(approved: Approved) -> Map<Millimeters, Int> {
  // Each length has as many rods as need it, and together that's all of them.
  claim every length: Millimeters {
    (result.get(length) else 0) == approved.pattern.lashings()
      .count(lashing => length_of(approved.bay, lashing) == some(length))
  }

  claim result.values().sum() == approved.pattern.lashings().size
  claim every _, rods in result { rods > 0 }
  claim never panics

  var counts = Map<Millimeters, Int>()
  for lashing in approved.pattern.lashings() {
    counts.increment(length_of(approved.bay, lashing) else panic("an approved rod has an eye"))
  }

  counts
}

fn shortest_first(counts: Map<Millimeters, Int>) -> List<MapEntry<Millimeters, Int>> {
  claim is_permutation(result, counts.entry_list())
  claim every j in 0..result.size {
    every i in 0..j { result[i].key < result[j].key }
  }

  counts.entry_list().sorted_by(count => count.key)
}

fn report_line(length: Str, rods: Str) -> Text { "{length.pad_start(8)} {rods.pad_start(5)}\n" }

fn count_line(count: MapEntry<Millimeters, Int>) -> Text {
  report_line("{count.key} mm", "{count.value}")
}

pub fn report(approved: Approved) -> Text {
  // It has a line for each length, from the shortest up, and then the number of rods in the
  // pattern.
  claim result
    == report_line("length", "rods")
      + shortest_first(count_by_length(approved)).map(count_line).join("")
      + report_line("total", "{approved.pattern.lashings().size}")

  counts = count_by_length(approved)
  report_line("length", "rods")
    + shortest_first(counts).map(count_line).join("")
    + report_line("total", "{counts.values().sum()}")
}

// The harm to avoid, from the gang's side: nobody is sent for a rod that's too short to be real.
pub proof fn no_short_rod_is_counted(approved: Approved) {
  claim every count in shortest_first(count_by_length(approved)) { count.key >= 1000 }
}
