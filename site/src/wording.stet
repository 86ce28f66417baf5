// How the page puts a setup into words, wherever it shows one.
import ./cloth { Setup }
import ./drafts { Draft }
import ./sampler { Variable }

// A threading that's none of the drafts is one that she drew.
pub fn threading_name(draft: Draft?) -> Str { draft?.title else "By hand" }

pub fn in_usual_order(setup: Setup) -> [Text; 3] {
  [
    threading_name(Draft.of(setup.threading)),
    "{setup.threading.shaft_count} shafts",
    "floats to {setup.limit}",
  ]
}

// This is for where room is short, so the limit has fewer words if it comes first.
pub fn with_varied_first(setup: Setup, varied: Variable) -> [Text; 3] {
  [name, shafts, floats] = in_usual_order(setup)
  match varied {
    :threadings => [name, shafts, floats]
    :shafts => [shafts, name, floats]
    :floats => ["limit {setup.limit}", name, shafts]
  }
}

pub view Wording(setup: Setup) { {in_usual_order(setup).join(", ")} }
