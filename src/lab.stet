// The library's front door: all of a lab's assays, by name.
import ./assay { Assay, Event, Refusal }
import ./plan { Plan }

pub type Lab { pub readonly assays: Map<Text, Assay> }

pub data RepeatedAssay { name: Text }
pub data UnknownAssay { name: Text }

pub UnknownAssay is Shown {
  fn text(self) -> Text { "the plan has no assay named {@name}" }
}

pub fn Lab.new(plans: [Plan]) -> Lab fails RepeatedAssay {
  var assays = Map<Text, Assay>()
  for assay_plan in plans {
    if assays.has(assay_plan.name) { fail RepeatedAssay { name: assay_plan.name } }
    assays[assay_plan.name] = Assay.new(assay_plan)
  }

  Lab { assays }
}

// Records the next thing that happened to the named assay.
pub fn Lab.record(edit self, name: Str, event: Event) fails UnknownAssay | Refusal {
  // What happens to one assay never affects another.
  claim every other: Text {
    other == name or identical(@assays.get(other), (old @assays).get(other))
  }

  claim if fails { identical(self, old self) }

  edit named = @assays.get(name) else fail UnknownAssay { name }
  named.record(event)
}
