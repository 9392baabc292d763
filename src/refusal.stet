// Why a bench file is refused, and how to tell its author.
import ./length { Length }

pub data Refusal { line: Int, problem: Problem }

pub type Problem = negative_gap | bench_too_long | plane_outside(bench_length: Length)

pub fn Refusal.message(self) -> Text { "line {@line}: {@problem.message()}" }

fn Problem.message(self) -> Text {
  match self {
    :negative_gap => "a gap can't be negative"
    :bench_too_long => "the bench can't be longer than 1,000 km"
    :plane_outside(end) =>
      "the plane is outside the bench, which runs from 0 to {length.in_millimeters(end)} mm"
  }
}
