// A misstep is one way of making a mix-up, and a `method` is a list of them. Payslips are worked
// out with missteps, while marks and follow-ups go by the mix-up.
import ./syllabus { Mixup }

pub data Misstep { mixup: Mixup }

pub fn Misstep.new(mixup: Mixup) -> Misstep { Misstep { mixup } }

pub fn ways_to_make(mixup: Mixup) -> List<Misstep> {
  claim every misstep: Misstep { result.has(misstep) == (misstep.mixup == mixup) }

  [Misstep(mixup)]
}

pub fn makes(method: [Misstep], mixup: Mixup) -> Bool {
  method.any(misstep => misstep.mixup == mixup)
}
