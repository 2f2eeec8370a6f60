// Sets of days, which are kept as runs so that a long one costs no more than a short one.

// The days in `from..until`.
pub data Span { from: Int, until: Int }

pub type Spans { pub readonly runs: List<Span> }
  claim are_apart(@runs)

// Joins the spans that touch or overlap.
pub fn Spans.new(take spans: List<Span>) -> Spans {
  claim every day: Int { covers(result.runs, day) == covers(old spans, day) }

  spans.sort_by(span => span.from)
  var runs = List<Span>()
  for done, span in spans {
    invariant are_apart(runs)
    invariant if runs.last() is some(run) { done > 0 and run.from <= spans[done - 1].from }
    invariant every day: Int { covers(runs, day) == covers(spans[..done], day) }

    if span.until <= span.from { continue }
    if runs.last() is some(run) and span.from <= run.until {
      runs[runs.size - 1].until = max(run.until, span.until)
    } else {
      runs.push(span)
    }
  }

  Spans { runs }
}

pub fn Spans.has(self, day: Int) -> Bool {
  claim result == covers(@runs, day)

  @last_in_a_row(day) is not none
}

// If it has this day, gives the last of the days in a row that it has from there.
pub fn Spans.last_in_a_row(self, day: Int) -> Int? {
  claim (result is not none) == covers(@runs, day)
  claim if result is some(last) {
    day <= last and not covers(@runs, last + 1) and every it in day..=last { covers(@runs, it) }
  }

  run = try @runs.get(@runs.partition_point(run => run.until <= day))
  if run.from <= day { run.until - 1 } else { none }
}

pub fn Spans.within(self, from: Int, until: Int) -> List<Span> {
  claim every day: Int {
    covers(result, day) == (from <= day < until and covers(@runs, day))
  }

  @runs
    .map(run => Span { from: max(from, run.from), until: min(until, run.until) })
    .filter(span => span.from < span.until)
}

pub spec fn covers(spans: [Span], day: Int) -> Bool {
  any span in spans { span.from <= day < span.until }
}

spec fn are_apart(runs: [Span]) -> Bool {
  every later, run in runs {
    run.from < run.until and every earlier in 0..later { runs[earlier].until < run.from }
  }
}
