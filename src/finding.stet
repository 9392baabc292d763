// Finds where each marked plane is.
import ./layout { Plane, Target }
import ./length { Meters }
import ./refusal { Problem, Refusal }
import ./stretch { Stretch }

// Where a plane is. A waist's place is rounded, so the beam there may be a hair from flat, and
// `is_flat` says to show it as flat anyway.
pub data Site { at: Meters, is_flat: Bool = false }

// A typed plane is where it was typed. A found one is in a stretch, and for a waist it's at the
// place in that waist's row.
spec fn is_site_of(target: Target, site: Site, stretches: [Stretch]) -> Bool {
  match target {
    :place(at) => site.at == at and not site.is_flat
    :waist(number) => 0 <= number < stretches.size
      and stretches[number].waist_place() is some(at)
      and site.at == at
      and stretches[number].start <= at <= stretches[number].end
      and site.is_flat == (at < stretches[number].end or number == stretches.size - 1)
    :gouy(gouy) => not (gouy < 0)
      and not site.is_flat
      and any stretch in stretches { stretch.start <= site.at <= stretch.end }
  }
}

pub fn sites(planes: [Plane], stretches: [Stretch]) -> List<Site> {
  // Every plane keeps its number.
  claim if succeeds {
    result.size == planes.size
      and every index, plane in planes { is_site_of(plane.target, result[index], stretches) }
  }

  // A typed plane is never the one that's refused.
  claim if fails Refusal { line, .. } {
    any plane in planes { plane.line == line and plane.target is not :place(_) }
  }

  var sites = List<Site>()
  for plane in planes {
    site = find(plane.target, stretches) catch problem {
      fail Refusal { line: plane.line, problem }
    }

    sites.push(site)
  }

  sites
}

fn find(target: Target, stretches: [Stretch]) -> Site {
  match target {
    :place(at) => Site { at }
    :waist(number) => find_waist(number, stretches)
    :gouy(gouy) => Site { at: find_gouy(gouy, stretches) }
  }
}

fn find_waist(number: Int, stretches: [Stretch]) -> Site {
  // It's refused just when its row is missing, or says that it isn't reached.
  claim succeeds == (stretches.get(number) is some(row) and row.has(row.waist_place()))

  last = stretches.size - 1
  stretch = stretches.get(number) else fail Problem.no_such_waist(last)
  place = stretch.waist_place()
  if place is some(at) and stretch.has(at) {
    is_at_next_lens = at == stretch.end and number < last
    return Site { at, is_flat: not is_at_next_lens }
  }

  fail Problem.waist_not_reached(place, stretch.start, stretch.end)
}

// Phases that differ by no more than this share are the same but for a float's rounding. That's
// more than a nanometer of travel where a beam is very wide.
const phase_rounding = 4 * F64.epsilon()

fn find_gouy(gouy: F64, stretches: [Stretch]) -> Meters {
  if gouy < 0 { fail Problem.negative_gouy }
  passed = stretches.partition_point(stretch => stretch.end_gouy <= gouy * (1 + phase_rounding))
  if stretches[..passed].last() is some(before) and before.end_gouy >= gouy * (1 - phase_rounding) {
    return before.end
  }

  // A phase that's past the bench's end may still be rounded back to it.
  is_past_end = passed == stretches.size
  stretch = stretches[if is_past_end { passed - 1 } else { passed }]
  gap = stretch.beam.gap_to_gouy(gouy)
  place = stretch.place(if is_past_end { gap } else { min(gap, F64(stretch.end - stretch.start)) })
  if place is some(at) and stretch.has(at) { return at }
  fail Problem.gouy_not_reached(stretch.end_gouy)
}
