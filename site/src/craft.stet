// The people, the presses and the kinds of work, and the ticket that comes in with each job.
import ./calendar { Quarters, Time }
import ./changes { Changes }

pub table Binder | label: Str | role: Str {
  ruth           | "Ruth"     | "owner"
  tomas          | "Tomas"    | "journeyman"
  ivy            | "Ivy"      | "apprentice"
}

pub table Press  | label: Str             | title: Str {
  lying          | "lying press"          | "Lying press"
  nipping        | "nipping press"        | "Nipping press"
  second_nipping | "second nipping press" | "Second nipping press"
  standing       | "standing press"       | "Standing press"
}

pub fn has_press(changes: Changes, press: Press) -> Bool {
  press != :second_nipping or changes.second_press
}

// `doing` and `did` are each followed by a job's title.
pub table Task | noun: Str     | doing: Str             | did: Str {
  mend         | "mending"     | "mending"              | "mended"
  sew          | "sewing"      | "sewing"               | "sewed the sections of"
  glue         | "gluing"      | "gluing the spine of"  | "glued the spine of"
  back         | "backing"     | "rounding and backing" | "rounded, backed and lined"
  make_case    | "case-making" | "making the case for"  | "made the case for"
  case_in      | "casing in"   | "casing in"            | "cased in"
  cover        | "covering"    | "putting leather on"   | "put the leather on"
  letter       | "lettering"   | "lettering"            | "lettered"
}

pub table can_do(binder: Binder, task: Task, changes: Changes) -> Bool {
  :ruth  | _                           | _ => true
  :tomas | :mend or :letter            | _ => changes.tomas_mends
  :tomas | _                           | _ => true
  :ivy   | :sew or :glue or :make_case | _ => true
  :ivy   | _                           | _ => false
}

// Some handwork, and then the drying that it needs in fair air. The book dries in any one of
// `presses`, or on the rack if none is listed.
pub data Step { task: Task, handwork: Quarters, drying: Quarters = 0, presses: List<Press> = [] }

pub type JobNumber = Int

pub data Ticket { number: JobNumber, title: Text, description: Text, due: Time, steps: List<Step> }
  where steps.size > 0
