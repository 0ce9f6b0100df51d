// Gathers a gauge's hourly findings into the periods that the final balances list.
import ./balance { Balance, total }
import ./finding { Finding }
import ./hours { Hour, Window }

// Hours in a row with the same stretch and verdict. If the finding is a balance, it's their total.
pub data Period { hours: Window, finding: Finding }

// Whether a period that's reported as `reported` may stand for an hour's finding.
pub spec fn stands_for(reported: Finding, hourly: Finding) -> Bool {
  :balance(stretch, whole) = reported else return hourly == reported
  hourly is :balance(own_stretch, own)
    and own_stretch == stretch
    and own.deserved_verdict() == whole.deserved_verdict()
}

pub spec fn Period.is_true_to(self, ledger: Map<Hour, Finding>) -> Bool {
  @hours.first <= @hours.last
    and (every hour in @hours.first..=@hours.last {
      ledger.get(hour) is some(hourly) and stands_for(@finding, hourly)
    })
    and if @finding is :balance(_, whole) {
      whole.is_sum_of(balances_in(ledger, @hours.first, @hours.last + 1))
    }
}

pub spec fn balances_in(ledger: Map<Hour, Finding>, first: Int, end: Int) -> [Balance] {
  range_list(first, end)
    .filter_map(hour => if ledger.get(hour) is some(:balance(_, found)) { found } else { none })
}

pub fn periods(ledger: Map<Hour, Finding>) -> List<Period> {
  claim every period in result { period.is_true_to(ledger) }

  // No hour is left out, or reported twice.
  claim every hour, _ in ledger {
    any period in result { period.hours.has(hour) }
  }

  claim every at in 1..result.size { result[at - 1].hours.last < result[at].hours.first }

  var found = List<Period>()
  hours = ledger.keys().sorted()
  for done, hour in hours {
    // An hour is only skipped if the latest period has already taken it in.
    invariant every earlier in hours[..done] {
      any period in found { period.hours.has(earlier) }
    }

    invariant if found.last() is some(latest) { done > 0 and latest.hours.first <= hours[done - 1] }

    if found.last() is some(latest) and hour <= latest.hours.last { continue }
    found.push(period_from(ledger, hour))
  }

  found
}

fn period_from(ledger: Map<Hour, Finding>, first: Hour) -> Period {
  claim result.hours.first == first and result.is_true_to(ledger)

  opening = ledger[first]
  var last = first
  while ledger.get(last + 1) is some(next) and are_alike(opening, next) {
    invariant first <= last
    invariant every hour in first..=last {
      ledger.get(hour) is some(each) and stands_for(opening, each)
    }

    last += 1
  }

  hours = Window { first, last }
  :balance(stretch, _) = opening else return Period { hours, finding: opening }

  var hourly = List<Balance>()
  for hour in first..last + 1 {
    invariant hourly == balances_in(ledger, first, hour)
    invariant hourly.size == hour - first
    invariant every each in hourly { stands_for(opening, :balance(stretch, each)) }

    if ledger[hour] is :balance(_, balance) { hourly.push(balance) }
  }

  Period { hours, finding: :balance(stretch, total(hourly)) }
}

fn are_alike(one: Finding, other: Finding) -> Bool {
  match (one, other) {
    (:balance(stretch, balance), :balance(other_stretch, other_balance)) => {
      stretch == other_stretch and balance.verdict() == other_balance.verdict()
    }
    else => one == other
  }
}
