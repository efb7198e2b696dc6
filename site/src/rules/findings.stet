import ./geometry { Span }

pub table Kind   | title: Str {
  steep_slope    | "Slope too steep"
  steep_crossing | "Crossing too steep"
  steep_street   | "Steeper than the street"
  tall_ramp      | "Ramp rises too far"
  short_landing  | "Landing too short"
  sloped_landing | "Landing not level"
  step           | "Step"
  lip            | "Lip"
  hollow         | "Hollow"
}

pub fn Kind.is_slope(self) -> Bool {
  self is :steep_slope | :steep_crossing | :steep_street | :sloped_landing
}

// A landing's length has a minimum, and everything else has a maximum.
pub fn Kind.is_worse(self, reading: Int, than: Int) -> Bool {
  if self == :short_landing { reading < than } else { reading > than }
}

// One failure, or several that have been merged. `worst_at` is the station to set the straightedge
// down at to see the worst of them. Each street and each flat has a limit of its own, so one that's
// steeper than the street or too short has the limit there. For any other kind, that's 0.
pub data Finding { kind: Kind, span: Span, worst: Int, worst_at: Int, own_limit: Int = 0 }

// Of two readings that tie, the one with the lower limit is worse.
fn Finding.is_worse(self, than: Finding) -> Bool {
  @kind.is_worse(@worst, than.worst) or (@worst == than.worst and @own_limit < than.own_limit)
}

// Whether a finding is of a failure's kind, covers its ground, and reads at least as badly.
pub spec fn Finding.accounts_for(self, failure: Finding) -> Bool {
  @kind == failure.kind
    and @span.covers(failure.span)
    and not @kind.is_worse(failure.worst, @worst)
    and (failure.worst != @worst or @own_limit <= failure.own_limit)
}

// Whether a finding's worst reading, and all of its ground, come from failures of its kind.
pub spec fn Finding.is_made_of(self, failures: [Finding]) -> Bool {
  has_real_worst = any failure in failures {
    failure.kind == @kind
      and @span.covers(failure.span)
      and failure.worst == @worst
      and failure.worst_at == @worst_at
      and failure.own_limit == @own_limit
  }

  has_real_worst and every station in @span.from..=@span.to {
    any failure in failures { failure.kind == @kind and failure.span.has(station) }
  }
}

// Whether findings of the same kind are in order, with ground between them.
pub spec fn are_apart(findings: [Finding]) -> Bool {
  every later in 0..findings.size {
    every earlier in 0..later {
      findings[earlier].kind != findings[later].kind
        or findings[earlier].span.to < findings[later].span.from
    }
  }
}

// Makes one finding of each run of failures that are of the same kind, and touch or overlap.
pub fn merge(failures: [Finding]) -> List<Finding> {
  require every failure in failures { failure.span.from <= failure.span.to }
  claim every failure in failures {
    any finding in result { finding.accounts_for(failure) }
  }

  claim every finding in result { finding.is_made_of(failures) }
  claim are_apart(result)

  sorted = failures.sorted_by(failure => (Int(failure.kind), failure.span.from))
  var findings = List<Finding>()
  for at, failure in sorted {
    invariant every i in 0..at {
      any finding in findings { finding.accounts_for(sorted[i]) }
    }

    invariant every finding in findings {
      at > 0
        and (Int(finding.kind), finding.span.from)
          <= (Int(sorted[at - 1].kind), sorted[at - 1].span.from)
    }

    if findings.last() is some(last)
        and last.kind == failure.kind
        and failure.span.from <= last.span.to {
      findings[findings.size - 1] = last.extended_by(failure)
    } else {
      findings.push(failure)
    }
  }

  findings
}

fn Finding.extended_by(self, next: Finding) -> Finding {
  worse = if next.is_worse(self) { next } else { self }
  Finding { ..worse, span: Span { from: @span.from, to: max(@span.to, next.span.to) } }
}
