// Checks that the logs on which the library is compared with the model bring up every case.
import ./model { Entry, Listing, Refusal, Status, flag_on, last_measured, list_of, listed, status }
import ./random_logs { Attempt, Mix, fixed_logs }

// Something that has to come up in the random logs, or comparing them would say nothing of it.
type Case =
  | broken(rule: Text)
  | status(Status)
  | listed(Listing)
  | refused(Refusal)
  | adoption
  | first_flag(of: Listing)
  | second_flag
  | rerun_after_flag

// The cases that an entry brings up by being accepted after this history.
fn cases_of(entry: Entry, history: [Entry], levels: Int) -> List<Case> {
  match entry {
    :control(_, _, broken) => broken.map(rule => Case.broken(rule))
    :adopt(_, _) => [:adoption]
    :flag(name, _) | :sample(name) => {
      at = last_measured(history, name) else return []
      was_flagged = flag_on(history, levels, at) is not none
      if entry is :sample(_) {
        return if was_flagged { [:rerun_after_flag] } else { [] }
      }

      [if was_flagged { :second_flag } else { :first_flag(list_of(history, levels, at)) }]
    }
    :change(_) | :trials(_, _, _) | :supply(_, _) => []
  }
}

fn cases_in(log: [Attempt], levels: Int) -> Set<Case> {
  var cases = Set<Case>(), history = List<Entry>()
  for attempt in log {
    if attempt.refusal is some(reason) {
      cases.add(:refused(reason))
      continue
    }

    cases.extend(cases_of(attempt.entry, history, levels))
    history.push(attempt.entry)
    cases.add(:status(status(history, levels)))
    for list in Listing.all {
      if not listed(history, levels, list).is_empty() { cases.add(:listed(list)) }
    }
  }

  cases
}

fn cases_in_fixed_logs(levels: Int, mix: Mix) -> Set<Case> {
  var cases = Set<Case>()
  for log in fixed_logs(levels, mix) { cases.add_all(cases_in(log, levels)) }
  cases
}

test "the fixed logs reach every rule, status and list, and the routine refusals" {
  rule_names = "1-2s 3T 2of3-1s 1-3s 2-2s R-4s 5x".words().list()
  wanted = rule_names.map(name => Case.broken(name))
    + Status.all.map(each_status => Case.status(each_status))
    + Listing.all.map(list => Case.listed(list))
    + [Case.refused(:same_lot), :refused(:already(:released)), :refused(:already(:waiting))]
  expect cases_in_fixed_logs(each(1..5), :routine_only) == Set.of(wanted)
}

test "the fixed logs reach adoptions, and their refusals for too few trials and no spread" {
  cases = cases_in_fixed_logs(each(1..5), :with_new_material)
  expect cases.has(:adoption)
  expect cases.has(:refused(:too_few_trials)) and cases.has(:refused(:no_spread))
}

test "the fixed logs flag samples of every standing, and rerun flagged ones" {
  cases = cases_in_fixed_logs(each(1..5), :with_flags)
  expect cases.has(:first_flag(:waiting)) and cases.has(:first_flag(:rerun))
  expect cases.has(:refused(:flag_after_release)) and cases.has(:refused(:flag_on_no_sample))
  expect cases.has(:second_flag) and cases.has(:rerun_after_flag)
}
