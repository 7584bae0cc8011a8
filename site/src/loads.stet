// What a press holds. Its card, its drawing, its lane and the hold-ups that name it all ask here.
import ./calendar { Quarters, Time }
import ./craft { Binder, Press, Task }
import ./paste { Paste }
import ./shop { Shop }
import ./waiting

pub data Load { title: Text, state: State }

// A binder keeps the book even if the shop shuts while it's half in or half out.
pub type State =
  | loading(Binder, Task, usual_drying: Quarters)
  | drying(Paste)
  | dry(since: Time, emptier: Binder?)

// Returns none if the press is empty.
pub fn in_press(bindery: Shop, press: Press) -> Load? {
  book = try waiting.in_press(bindery.jobs, press)
  state: State = match book.stage {
    :in_hand(binder, _) => :loading(binder, book.step().task, book.step().drying)
    :drying(paste, _) => :drying(paste)
    :dry(_, since) => :dry(since, none)
    :coming_out(binder, _, since) => :dry(since, binder)
    :ready | :gone(_) => panic("a job at this stage is in no press")
  }

  Load { title: book.ticket.title, state }
}
