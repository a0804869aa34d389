// The count of rods that the lashing gang has to fetch.
import ./approval { Approved }
import ./bay { Bay, Millimeters }
import ./pattern { Lashing }

fn length_of(bay: Bay, lashing: Lashing) -> Millimeters? {
  bay.reach_for(lashing.stack, lashing.tier, lashing.rod.angle)?.length_mm
}

fn count_by_length(approved: Approved) -> Map<Millimeters, Int> {
  // Each length has as many rods as need it, and together that's all of them.
  claim every length: Millimeters {
    (result.get(length) else 0) == approved.pattern.lashings()
      .count(lashing => length_of(approved.bay, lashing) == some(length))
  }

  claim result.values().sum() == approved.pattern.lashings().size

  var counts = Map<Millimeters, Int>()
  for lashing in approved.pattern.lashings() {
    counts.increment(length_of(approved.bay, lashing) else panic("an approved rod has an eye"))
  }

  counts
}

fn report_line(length: Str, rods: Str) -> Text { "{length.pad_start(8)} {rods.pad_start(5)}\n" }

// Lists the lengths from the shortest up, and then the total.
pub fn report(approved: Approved) -> Text {
  counts = count_by_length(approved)
  var text = report_line("length", "rods")
  for count in counts.entry_list().sorted_by(count => count.key) {
    text.add(report_line("{count.key} mm", "{count.value}"))
  }

  text + report_line("total", "{counts.values().sum()}")
}
