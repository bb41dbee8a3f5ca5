// All of a lab's assays, by name.
import ./assay { Assay, Event, Refusal }
import ./names
import ./plan { Plan }
import ./printing { on_one_line }

// The map has each name as its plan spells it, which is with its accents composed.
pub type Lab { pub readonly assays: Map<Text, Assay> }
  claim every name, named in @assays { named.plan.name == name }

pub data RepeatedAssay { name: Text }
pub data UnknownAssay { name: Text }

pub UnknownAssay is Shown {
  fn text(self) -> Text { "the plan has no assay named {on_one_line(@name)}" }
}

pub fn Lab.new(plans: [Plan]) -> Lab fails RepeatedAssay {
  claim succeeds == every later in 0..plans.size {
    every earlier in 0..later { plans[earlier].name != plans[later].name }
  }

  // There's a new assay for each plan, and no other.
  claim if succeeds {
    result.assays.size == plans.size and every assay_plan in plans {
      result.assays.get(assay_plan.name) is some(named) and named.is_new(assay_plan)
    }
  }

  var assays = Map<Text, Assay>()
  for at, assay_plan in plans {
    invariant every name, _ in assays {
      any earlier in 0..at { plans[earlier].name == name }
    }

    if assays.has(assay_plan.name) { fail RepeatedAssay { name: assay_plan.name } }
    assays[assay_plan.name] = Assay.new(assay_plan)
  }

  Lab { assays }
}

// Records the next thing that happened to the named assay.
pub fn Lab.record(edit self, name: Str, event: Event) fails UnknownAssay | Refusal {
  spec key = names.composed(name)

  // The named assay gets just this event, once, and the caller hears if it's refused. So all that
  // Assay.record claims holds here too.
  claim match (old @assays).get(key) {
    none => fails UnknownAssay
    some(before) => match recorded(before, event) {
      none => fails Refusal
      some(after) => succeeds and identical(@assays.get(key), after)
    }
  }

  // What happens to one assay never affects another.
  claim every other: Text {
    other == key or identical(@assays.get(other), (old @assays).get(other))
  }

  claim if fails { identical(self, old self) }

  edit named = @assays.get(names.composed(name)) else fail UnknownAssay { name }
  named.record(event)
}

// Returns the assay as this event would leave it, or none if it's refused. This is for the claim
// above, which can't call a method that edits.
fn recorded(before: Assay, event: Event) -> Assay? {
  var after = before
  after.record(event) catch _ { return none }
  after
}
