// Says why an invoice is held.
import ./accounts { Entry }
import ./decision { Excess, Hold, Overage, Overcharge, SmallDifferences, Unpaired }
import ./documents { LineNumber }
import ./extras { Assessment }
import ./pairing { Paired }
import ./policy
import ./variance { Tolerances, small_differences, total_allowance }

pub fn find(
  paired: [Paired],
  entries: [Entry],
  assessment: Assessment,
  tolerances: Tolerances,
) -> List<Hold> {
  claim result.is_empty()
    == (policy.clears(entries.map(entry => entry.line()), tolerances)
      and assessment.freight_over() == 0
      and assessment.tax_over() == 0)
  claim not result.has(:duplicate)

  var holds = List<Hold>()
  for index, entry in entries {
    invariant holds.is_empty()
      == every each in entries[..index] { policy.passes(each.line(), tolerances) }

    holds.append(of_line(index + 1, paired[index], entry, tolerances))
  }

  lines = entries.map(entry => entry.line())
  sum = small_differences(lines, tolerances)
  allowance = total_allowance(lines, tolerances)
  if sum > allowance {
    holds.push(:total(SmallDifferences { variance: sum, allowance }))
  }

  freight = assessment.freight_over()
  if freight > 0 { holds.push(:freight(Overage { variance: freight })) }

  tax = assessment.tax_over()
  if tax > 0 { holds.push(:tax(Overage { variance: tax })) }

  holds
}

fn of_line(number: LineNumber, paired: Paired, entry: Entry, tolerances: Tolerances) -> List<Hold> {
  claim result.is_empty() == policy.passes(entry.line(), tolerances)
  claim not result.has(:duplicate)

  line = entry.line()
  if line.is_within(tolerances) { return [] }
  if paired.mismatch is some(mismatch) { return [:unpaired(Unpaired { line: number, mismatch })] }

  var holds = List<Hold>()
  if not line.is_price_within(tolerances) {
    allowance = line.price_allowance(tolerances)
    holds.push(:price(Overcharge { line: number, variance: line.price_variance(), allowance }))
  }

  if not line.is_quantity_within(tolerances) {
    if entry.not_received() > 0 {
      holds.push(:not_received(Excess {
        line: number,
        excess: paired.measure(entry.not_received()),
      }))
    }

    if entry.not_ordered() > 0 {
      holds.push(:not_ordered(Excess { line: number, excess: paired.measure(entry.not_ordered()) }))
    }
  }

  holds
}
