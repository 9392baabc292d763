// Finds where each marked plane is.
import ./layout { Plane, Target }
import ./length { Meters }
import ./refusal { Problem, Refusal }
import ./stretch { Stretch }

// Where a plane is. A waist's place is rounded, so the beam there may be a hair from flat, and
// `is_flat` says to show it as flat anyway.
pub data Site { at: Meters, is_flat: Bool = false }

pub fn sites(planes: [Plane], stretches: [Stretch]) -> List<Site> {
  var sites = List<Site>()
  for plane in planes {
    site = find(plane.target, stretches) catch problem {
      fail Refusal { line: plane.line, problem }
    }

    sites.push(site)
  }

  sites
}

fn find(target: Target, stretches: [Stretch]) -> Site {
  match target {
    :place(at) => Site { at }
    :waist(number) => find_waist(number, stretches)
  }
}

fn find_waist(number: Int, stretches: [Stretch]) -> Site {
  last = stretches.size - 1
  stretch = stretches.get(number) else fail Problem.no_such_waist(last)
  place = stretch.waist_place()
  if place is some(at) and stretch.has(at) {
    is_at_next_lens = at == stretch.end and number < last
    return Site { at, is_flat: not is_at_next_lens }
  }

  fail Problem.waist_not_reached(place, stretch.start, stretch.end)
}
