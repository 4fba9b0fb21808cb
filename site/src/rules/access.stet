// Whether a piece of land has enough edge on the roads.
//
// Frontage is one unbroken stretch of one side. It may run along several pieces of road that lie
// end to end, since they're one road on the ground, but two separate scraps are never added
// together.
import ./geometry { Rect, Side, Span, shared_edge }
import ./lengths { Length }

pub data Frontage { side: Side, span: Span }

// `too_little` has the longest stretch that there is.
pub type Access = enough(Frontage) | too_little(Frontage) | landlocked

pub fn Access.frontage(self) -> Frontage? {
  match self {
    :enough(frontage) | :too_little(frontage) => frontage
    :landlocked => none
  }
}

// At each centimetre between `from` and `to`, a step out through this side lands on a road.
pub spec fn is_on_road(rect: Rect, side: Side, from: Int, to: Int, roads: [Rect]) -> Bool {
  every at in from..to {
    any road in roads { rect.steps_into(road, side, at) }
  }
}

// What a stretch of road of this length, on this side, says about the frontage that's chosen.
pub spec fn Access.is_no_worse_than(
  self,
  rect: Rect,
  side: Side,
  length: Int,
  least: Length,
) -> Bool {
  match self {
    // The front is the shortest side that has enough, and has that side's longest stretch.
    :enough(front) => (side != front.side or length <= front.span.length())
      and (length < least.units or rect.along(front.side).length() <= rect.along(side).length())
    :too_little(best) => length <= best.span.length()
    :landlocked => false
  }
}

// Whether this is the access that these roads give.
pub spec fn is_its_access(access: Access, rect: Rect, roads: [Rect], least: Length) -> Bool {
  // Its frontage is a real one, and is called enough just when it is.
  is_real = if access is :enough(front) | :too_little(front) {
    (front.span.length() >= least.units) == (access is :enough(_))
      and is_on_road(rect, front.side, front.span.from, front.span.to, roads)
  }

  // Access is never refused where there's enough frontage, and no better frontage is passed over.
  is_real and every side: Side, from: Int, to: Int {
    if from < to and is_on_road(rect, side, from, to, roads) {
      (to - from < least.units or access is :enough(_))
        and access.is_no_worse_than(rect, side, to - from, least)
    }
  }
}

// It doesn't matter in what order the roads are listed, or how often.
pub proof fn from_the_same_roads(rect: Rect, roads: [Rect], same: [Rect], least: Length) {
  require every road: Rect { roads.has(road) == same.has(road) }
  require access_of(rect, roads, least) returns _
  claim is_its_access(access_of(rect, roads, least), rect, same, least)

  prove every side: Side, from: Int, to: Int {
    is_on_road(rect, side, from, to, roads) == is_on_road(rect, side, from, to, same)
  }
}

// Where two sides have enough frontage, as on a corner, the shorter is the front, so that a corner
// plot faces the same way as the rest of its row.
pub fn access_of(rect: Rect, roads: [Rect], least: Length) -> Access {
  claim if result is :enough(front) {
    front.span.length() >= least.units
      and is_on_road(rect, front.side, front.span.from, front.span.to, roads)
  }

  // Access is never refused where there's enough frontage.
  claim every side: Side, from: Int {
    if is_on_road(rect, side, from, from + least.units, roads) { result is :enough(_) }
  }

  claim if result is :too_little(best) {
    best.span.length() < least.units
      and is_on_road(rect, best.side, best.span.from, best.span.to, roads)
  }

  claim every side: Side, from: Int, to: Int {
    if from < to and is_on_road(rect, side, from, to, roads) {
      result.is_no_worse_than(rect, side, to - from, least)
    }
  }

  near = beside(rect, roads)
  frontages = Side.all.filter_map(side => frontage_on(rect, side, near))
  enough = frontages.filter(it => it.span.length() >= least.units)
  if enough.min_by(it => rect.along(it.side).length()) is some(front) { return :enough(front) }
  if frontages.max_by(it => it.span.length()) is some(best) { return :too_little(best) }
  :landlocked
}

// Returns the longest unbroken stretch of one side that's on the roads.
fn frontage_on(rect: Rect, side: Side, roads: [Rect]) -> Frontage? {
  claim if result is some(found) {
    found.side == side and is_on_road(rect, side, found.span.from, found.span.to, roads)
  }

  claim every from: Int, to: Int {
    if from < to and is_on_road(rect, side, from, to, roads) {
      result is some(found) and found.span.length() >= to - from
    }
  }

  Frontage { side, span: try stretches_on(rect, side, roads).max_by(span => span.length()) }
}

// The roads that share an edge with a rectangle, which are all that matter to it.
pub fn beside(rect: Rect, roads: [Rect]) -> List<Rect> {
  claim every road in roads { result.has(road) == (shared_edge(rect, road) > 0) }
  claim every side: Side, from: Int, to: Int {
    is_on_road(rect, side, from, to, result) == is_on_road(rect, side, from, to, roads)
  }

  roads.filter(road => shared_edge(rect, road) > 0)
}

// Returns each unbroken stretch of one side that's on the roads, at its full length.
pub fn stretches_on(rect: Rect, side: Side, roads: [Rect]) -> List<Span> {
  claim every span in result { is_on_road(rect, side, span.from, span.to, roads) }
  claim every from: Int, to: Int {
    if from < to and is_on_road(rect, side, from, to, roads) {
      any span in result { span.from <= from and to <= span.to }
    }
  }

  runs_of(roads.filter_map(road => rect.contact(side, road)))
}

spec fn covers(spans: [Span], from: Int, to: Int) -> Bool {
  every at in from..to {
    any span in spans { span.from <= at < span.to }
  }
}

// Joins up the spans that carry on from one another.
fn runs_of(spans: [Span]) -> List<Span> {
  claim every run in result { covers(spans, run.from, run.to) }
  claim every from: Int, to: Int {
    if from < to and covers(spans, from, to) {
      any run in result { run.from <= from and to <= run.to }
    }
  } by {
    in_one_run(from, to, spans, result)
  }

  in_order = spans.sorted_by(it => it.from)
  var runs = List<Span>()
  for at, span in in_order {
    invariant are_apart(runs) and are_held(in_order[..at], runs)
    invariant every run in runs { at > 0 and run.from <= in_order[at - 1].from }

    if runs.last() is some(last) and span.from <= last.to {
      runs[runs.size - 1] = Span { from: last.from, to: max(last.to, span.to) }
    } else {
      runs.push(span)
    }
  }

  runs
}

spec fn are_apart(runs: [Span]) -> Bool {
  every later in 0..runs.size {
    every earlier in 0..later { runs[earlier].to < runs[later].from }
  }
}

spec fn are_held(spans: [Span], runs: [Span]) -> Bool {
  every span in spans {
    any run in runs { run.from <= span.from and span.to <= run.to }
  }
}

// No span covers the end of a run, so a stretch that's covered stays in the run that it starts in.
proof fn in_one_run(from: Int, to: Int, spans: [Span], runs: [Span]) {
  require are_apart(runs) and are_held(spans, runs)
  claim if from < to and covers(spans, from, to) {
    any run in runs { run.from <= from and to <= run.to }
  }

  if from < to and covers(spans, from, to) {
    prove every run in runs {
      every span in spans { not span.has(run.to) }
    }
  }
}
