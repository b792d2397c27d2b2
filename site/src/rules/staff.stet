// The people who work at Hob & Finch Airship Works.
import json { Json }
import ./week { Percent, Rate, TaxCode }

pub table Employee | full_name: Str | job: Str | rate: Rate | pension_percent: Percent
    | tax_code: TaxCode {
  odile  | "Odile Marsh"     | "Rigger"            | 18.40 | 5 | :heron
  tobias | "Tobias Okafor"   | "Engine fitter"     | 23.20 | 6 | :albatross
  wen    | "Wen Halloran"    | "Envelope stitcher" | 17.60 | 4 | :wren
  priya  | "Priya Lindqvist" | "Gas inspector"     | 24.80 | 6 | :heron
  bram   | "Bram Castellano" | "Propeller carver"  | 20.40 | 5 | :wren
  noor   | "Noor Pettigrew"  | "Riveter"           | 19.20 | 4 | :albatross
  ines   | "Inés Thackeray"  | "Sign painter"      | 16.80 | 3 | :heron
  kofi   | "Kofi Brandt"     | "Mooring hand"      | 16.40 | 5 | :wren
  hattie | "Hattie Nakamura" | "Instrument maker"  | 22.40 | 7 | :heron
  emil   | "Emil Rosewater"  | "Gondola joiner"    | 21.60 | 4 | :albatross
}

Employee is Json

pub fn Employee.first_name(self) -> Text { @full_name.cut(' ').0 }
