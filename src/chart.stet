// The control readings that an assay's rules look back over, and the verdict on each new one.
import ./rules { Reading, Rule }
import ./timeline { Verdict }

pub type Chart {
  pub readonly all_levels: List<Reading> = [],
  pub readonly by_level: List<List<Reading>>,
}

pub data Judgment { verdict: Verdict, broken: List<Rule> }

pub fn Chart.new(level_count: Size) -> Chart {
  Chart { by_level: List.filled(level_count, List<Reading>()) }
}

pub fn Chart.add(edit self, level: Size, reading: Reading, lab_rules: [Rule]) -> Judgment {
  require level < @by_level.size

  claim @all_levels == old @all_levels + [reading] and @by_level.size == old @by_level.size
  claim @by_level[level] == (old @by_level)[level] + [reading]
  claim every other, series in @by_level { other == level or series == (old @by_level)[other] }
  claim @is_right(result, level, lab_rules)

  @all_levels.push(reading)
  @by_level[level].push(reading)
  broken = lab_rules.filter(
    rule => rule.pattern.is_completed(@all_levels, @by_level[level], @by_level.size)
  )
  Judgment { verdict: verdict_for(broken), broken }
}

// The latest control, which is of this level, breaks the rule.
pub spec fn Chart.breaks(self, rule: Rule, level: Int) -> Bool {
  @by_level.get(level) is some(same_level)
    and rule.pattern.is_present(@all_levels, same_level, @by_level.size)
}

// The judgment names just the rules that the latest control breaks. The control is accepted if
// there are none, and rejected if one is a rejection rule.
pub spec fn Chart.is_right(self, judgment: Judgment, level: Int, lab_rules: [Rule]) -> Bool {
  breaks_a_rule = any rule in lab_rules { @breaks(rule, level) }
  breaks_a_rejection_rule = any rule in lab_rules {
    rule.severity == :reject and @breaks(rule, level)
  }

  judgment.broken == lab_rules.filter(rule => @breaks(rule, level))
    and (judgment.verdict != :accepted) == breaks_a_rule
    and (judgment.verdict == :rejected) == breaks_a_rejection_rule
}

fn verdict_for(broken: [Rule]) -> Verdict {
  if broken.is_empty() { return :accepted }
  if broken.any(rule => rule.severity == :reject) { :rejected } else { :warned }
}
