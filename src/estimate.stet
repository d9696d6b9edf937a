// An estimate that the analyst has put on record.
import json { Json }
import unicode
import ./money { Money }
import ./study { Study }

// It has its own copy of the study, and no method changes it.
pub type Estimate {
  pub readonly saved_at: Moment,
  pub readonly needed: Money,
  pub readonly reasons: Text,
  pub readonly study: Study,
}
  claim not unicode.trim(@reasons).is_empty()
  claim @study.project().outcome() == :needed(@needed)

pub Estimate is Json

pub table Refusal | message: Str {
  blocked         | "There's no estimate to save yet. The top of the screen says why."
  no_reasons      | "Give your reasons, so that a later reader can follow them."
}

pub Refusal is Shown {
  fn text(self) -> Text { @message }
}

pub fn Estimate.new(current: Study, reasons: Str, now: Moment) -> Estimate {
  claim succeeds
    == (current.project().outcome() is :needed(_) and not unicode.trim(reasons).is_empty())
  claim if succeeds {
    current.project().outcome() == :needed(result.needed)
      and result.reasons == unicode.trim(reasons)
      and result.study == current
      and result.saved_at == now
  }

  :needed(needed) = current.project().outcome() else fail Refusal.blocked
  trimmed = unicode.trim(reasons)
  if trimmed.is_empty() { fail Refusal.no_reasons }
  Estimate { saved_at: now, needed, reasons: trimmed, study: current }
}
