// Small jobs for the tests of the rules.
import ./calendar { Quarters, Time, november }
import ./craft { JobNumber, Step, Ticket }

pub const sewing = Step { task: :sew, handwork: 4 }

pub fn gluing(drying: Quarters) -> Step {
  Step { task: :glue, handwork: 4, drying, presses: [:lying] }
}

pub fn casing_in(drying: Quarters) -> Step {
  Step { task: :case_in, handwork: 4, drying, presses: [:nipping, :standing] }
}

// Jobs 1, 2 and 3 are Atlas, Bible and Cookbook.
pub fn ticket(number: JobNumber, steps: [Step], due: Time = november(13, 17)) -> Ticket {
  Ticket { number, title: ["Atlas", "Bible", "Cookbook"][number - 1], description: "", due, steps }
}
