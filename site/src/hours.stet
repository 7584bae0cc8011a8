// The headings under which a job's time is counted.
import ./calendar { Quarters }
import ./track { Track }

pub type Activity =
  | handwork
  | usual_drying  // The time that the paste takes in fair air.
  | damp          // The drying that goes on beyond that.
  | dry_book      // Waiting for a press that holds a book which is already dry.
  | full_press    // Waiting for a press that's in proper use.
  | no_binder
  | shut  // Neither in hand nor drying, with the shop shut.

pub fn Activity.is_avoidable(self) -> Bool { self is :dry_book | :full_press | :no_binder }

// A stay, split among the headings. T is the unit, so hours and shares can't be mixed up.
pub data Split<T: Number> {
  handwork: T = 0,
  usual_drying: T = 0,
  damp: T = 0,
  dry_book: T = 0,
  full_press: T = 0,
  no_binder: T = 0,
  shut: T = 0,
}

pub type Hours = Split<Quarters>

pub fn Split.drying(self) -> T { @usual_drying + @damp }

pub fn Split.avoidable(self) -> T { @dry_book + @full_press + @no_binder }

pub fn Split.delay(self) -> T { @avoidable() + @shut }

pub fn Split.total(self) -> T { @handwork + @drying() + @delay() }

pub fn Split.spent_on(self, activity: Activity) -> edit T {
  match activity {
    :handwork => @handwork
    :usual_drying => @usual_drying
    :damp => @damp
    :dry_book => @dry_book
    :full_press => @full_press
    :no_binder => @no_binder
    :shut => @shut
  }
}

// Each of an account's subtotals is made of the lines that belong under it.
pub proof fn subtotals_have_their_own_lines(counted: Hours) {
  claim counted.handwork == counted.spent_on(:handwork)
  claim counted.drying() == counted.spent_on(:usual_drying) + counted.spent_on(:damp)
  claim counted.avoidable()
    == counted.spent_on(:dry_book) + counted.spent_on(:full_press) + counted.spent_on(:no_binder)
  claim counted.delay() == counted.avoidable() + counted.spent_on(:shut)
}

pub fn add(edit counted: Hours, track: Track<Activity>) {
  claim counted.total() == old counted.total() + track.until - track.from
  claim every heading: Activity {
    counted.spent_on(heading) == old counted.spent_on(heading) + track.time_in(heading)
  }

  for i, span in track.spans {
    invariant counted.total()
      == old counted.total() + track.spans[..i].sum(each => each.until - each.from)

    counted.spent_on(span.state) += span.length()
  }
}
