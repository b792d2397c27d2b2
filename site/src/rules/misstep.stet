// A misstep is one way of making a mix-up, and a `method` is a list of them. Payslips are worked
// out with missteps, while marks and follow-ups go by the mix-up.
import json { Json }
import ./syllabus { Mixup }
import ./week { Day, TaxCode }

// Which day's shift is left out, or which tax code is used.
pub type Detail = day(Day) | code(TaxCode)

Detail is Json

pub data Misstep { mixup: Mixup, detail: Detail? } where takes_detail(mixup, detail)

pub fn takes_detail(mixup: Mixup, detail: Detail?) -> Bool {
  match mixup {
    :shift_left_out => detail is some(:day(day)) and day != :sunday
    :wrong_tax_code => detail is some(:code(_))
    else => detail is none
  }
}

pub fn Misstep.new(mixup: Mixup, detail: Detail? = none) -> Misstep {
  require takes_detail(mixup, detail)

  Misstep { mixup, detail }
}

pub fn ways_to_make(mixup: Mixup) -> List<Misstep> {
  claim every misstep: Misstep { result.has(misstep) == (misstep.mixup == mixup) }

  match mixup {
    :shift_left_out => Day.all[..Int(Day.sunday)].map(day => Misstep(mixup, :day(day)))
    :wrong_tax_code => TaxCode.all.map(code => Misstep(mixup, :code(code)))
    else => [Misstep(mixup)]
  }
}

pub fn all_missteps() -> List<Misstep> {
  claim every misstep: Misstep { result.has(misstep) }

  var missteps = List<Misstep>()
  for at, mixup in Mixup.all {
    invariant every misstep: Misstep { Int(misstep.mixup) >= at or missteps.has(misstep) }

    missteps.extend(ways_to_make(mixup))
  }

  missteps
}

pub fn makes(method: [Misstep], mixup: Mixup) -> Bool {
  method.any(misstep => misstep.mixup == mixup)
}
