import ./bay { Load, Reach }
import ./pattern { Direction, Row }
import ./samples { pattern_of, sample_bay }

fn faults_in(bay: Bay, pattern: Pattern) -> List<(Stack, Tier, Breach)> {
  _ = approve(bay, pattern) catch rejected {
    return rejected.faults.map(fault => (fault.lashing.stack, fault.lashing.tier, fault.breach))
  }

  []
}

test "rods that reach, and no rods at all, are approved" {
  expect faults_in(sample_bay(), pattern_of("tier 1 2\n2 . R70\n1 L30 R45")) == []
  expect faults_in(sample_bay(), pattern_of("tier 1 2 7\n9 . . .")) == []
}

test "every rod that can't be rigged is named" {
  expect faults_in(sample_bay(), pattern_of("tier 2 1 7\n3 L60 . .\n2 L49 L55 .\n1 L30 R46 L30"))
    == [(2, 3, :no_eye), (2, 2, :no_eye), (1, 2, :above_load), (1, 1, :no_eye), (7, 1, :above_load)]
}

// There are few values, so that the rod often meets an eye or only just misses it.
type Few = Int where 1 <= it <= 3
data Spot { stack: Few, tier: Few, angle: Few }

test "matches a model that lists every angle an eye reaches" (
  heights: [Few; 2],
  eyes: List<(Spot, Few)>,
  direction: Direction,
) {
  var reaches = List<Reach>(), reachable = Set<Spot>()
  for (spot, other_angle) in eyes {
    (min_angle, max_angle) = (min(spot.angle, other_angle), max(spot.angle, other_angle))
    reaches.push(Reach {
      eye: "A",
      stack: spot.stack,
      tier: spot.tier,
      min_angle,
      max_angle,
      length_mm: 1000,
    })

    for angle in min_angle..=max_angle { reachable.add(Spot { ..spot, angle }) }
  }

  bay = Bay([Load { stack: 2, height: heights[1] }, Load { stack: 1, height: heights[0] }], reaches)
  for stack in 1..=3 {
    for tier in 1..=3 {
      for angle in 1..=3 {
        var pattern = Pattern([stack])
        cell = if direction is :left { Cell { left: angle } } else { Cell { right: angle } }
        pattern.add_row(Row { tier, cells: [cell] })
        is_loaded = stack < 3 and tier <= heights[stack - 1]
        expect faults_in(bay, pattern).is_empty()
          == (is_loaded and reachable.has(Spot { stack, tier, angle }))
      }
    }
  }
}
