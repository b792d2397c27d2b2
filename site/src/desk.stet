// The page's state. The drill is saved after every move, so a reload can't wipe a hint or a
// mistake.
import storage
import ./rules/case { Case }
import ./rules/drill { Drill }

// Everyone starts with the same case.
const opening_seed = 3

live saved = storage.slot("drill", Drill(Case.opening(opening_seed)))

pub live drill = @saved.value
pub live audit = @drill.case.audit()
