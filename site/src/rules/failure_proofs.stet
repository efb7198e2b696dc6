// Why joining and merging the failures gives the findings that failure_rule.stet asks for.
import ./failure_rule {
  fails_at, gives_ends_of, gives_ground_of, gives_worst_of, has_failure, has_neighbors,
  has_neighbors_joined, is_all_listed,
}
import ./failures { Evidence }
import ./findings { Finding, are_apart }
import ./geometry { Span }
import ./landings { Landings }
import ./marks { Marks }
import ./ramps { Ramp }

// Whether `joined` is the failure in a position, stretched to meet the one before it if need be.
pub spec fn is_joined_at(joined: Finding, by_position: [Finding?], position: Int) -> Bool {
  if not (0 <= position < by_position.size) { return false }
  own = by_position[position] else return false
  if position > 0 and by_position[position - 1] is some(previous) and previous.kind == own.kind {
    from = min(own.span.from, previous.span.to)
    return joined
      == Finding { ..own, span: Span { from, to: max(own.span.to, previous.span.from) } }
  }

  joined == own
}

pub spec fn are_joined_from(failures: [Finding], by_position: [Finding?]) -> Bool {
  (every joined in failures {
    any position in 0..by_position.size { is_joined_at(joined, by_position, position) }
  })
    and (every position, found in by_position {
      found is none or any joined in failures { is_joined_at(joined, by_position, position) }
    })
}

// Whether each failure has been stretched to meet its neighbor, ready for merging.
pub spec fn has_all_joined(evidence: Evidence, failures: [Finding]) -> Bool {
  every one: Finding {
    every next: Finding {
      if has_neighbors(evidence, one, next) {
        any joined in failures {
          joined.accounts_for(next)
            and joined.span.from <= one.span.to
            and one.span.from <= joined.span.to
        }
      }
    }
  }
}

pub spec fn adds_nothing(evidence: Evidence, failures: [Finding]) -> Bool {
  every failure in failures {
    gives_worst_of(evidence, failure) and gives_ground_of(evidence, failure)
  }
}

pub proof fn joining_adds_nothing(
  evidence: Evidence,
  by_position: [Finding?],
  failures: [Finding],
) {
  require every i, found in by_position {
    if found is some(failure) { fails_at(evidence, i, failure) }
  }

  require are_joined_from(failures, by_position)
  claim adds_nothing(evidence, failures)
}

pub proof fn follows_from_merging(evidence: Evidence, failures: [Finding], findings: [Finding]) {
  require is_all_listed(evidence, failures)
  require has_all_joined(evidence, failures) and adds_nothing(evidence, failures)
  require every failure in failures { failure.span.from <= failure.span.to }
  require every failure in failures {
    any finding in findings { finding.accounts_for(failure) }
  }

  require every finding in findings { finding.is_made_of(failures) }
  require are_apart(findings)
  claim is_all_listed(evidence, findings)
  claim has_neighbors_joined(evidence, findings)
  claim every finding in findings { gives_worst_of(evidence, finding) }
  claim every finding in findings { gives_ground_of(evidence, finding) }
}

pub proof fn ends_follow(evidence: Evidence, findings: [Finding], finding: Finding) {
  require is_all_listed(evidence, findings) and has_neighbors_joined(evidence, findings)
  require are_apart(findings) and findings.has(finding)
  require gives_ground_of(evidence, finding) and finding.span.from <= finding.span.to
  claim gives_ends_of(evidence, finding)
}

// No mark adds, hides or changes a lip, a step or a hollow, or changes which of them are neighbors.
pub proof fn marks_leave_defects(
  one: Evidence,
  marks: Marks,
  landings: Landings,
  ramps: [Ramp],
  failure: Finding,
) {
  spec other = Evidence { ..one, marks, landings, ramps }

  require failure.kind is :lip | :step | :hollow

  claim has_failure(one, failure) == has_failure(other, failure)
  claim every position: Int {
    fails_at(one, position, failure) == fails_at(other, position, failure)
  }
}
