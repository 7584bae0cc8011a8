// The headings under which a job's time is counted.
import ./calendar { Quarters }
import ./track { Track }

pub type Activity =
  | handwork
  | usual_drying  // The time that the paste takes in fair air.
  | damp          // The drying that goes on beyond that.
  | dry_book      // Waiting for a press that holds a book which is already dry.
  | full_press    // Waiting for a press that's in proper use.
  | no_binder
  | shut  // Neither in hand nor drying, with the shop shut.

pub fn Activity.is_avoidable(self) -> Bool { self is :dry_book | :full_press | :no_binder }

pub data Hours {
  handwork: Quarters = 0,
  usual_drying: Quarters = 0,
  damp: Quarters = 0,
  dry_book: Quarters = 0,
  full_press: Quarters = 0,
  no_binder: Quarters = 0,
  shut: Quarters = 0,
}

pub fn Hours.drying(self) -> Quarters { @usual_drying + @damp }

pub fn Hours.avoidable(self) -> Quarters { @dry_book + @full_press + @no_binder }

pub fn Hours.delay(self) -> Quarters { @avoidable() + @shut }

pub fn Hours.total(self) -> Quarters { @handwork + @drying() + @delay() }

pub fn Hours.spent_on(self, activity: Activity) -> edit Quarters {
  match activity {
    :handwork => @handwork
    :usual_drying => @usual_drying
    :damp => @damp
    :dry_book => @dry_book
    :full_press => @full_press
    :no_binder => @no_binder
    :shut => @shut
  }
}

// Each of an account's subtotals is made of the lines that belong under it.
pub proof fn subtotals_have_their_own_lines(counted: Hours) {
  claim counted.handwork == counted.spent_on(:handwork)
  claim counted.drying() == counted.spent_on(:usual_drying) + counted.spent_on(:damp)
  claim counted.avoidable()
    == counted.spent_on(:dry_book) + counted.spent_on(:full_press) + counted.spent_on(:no_binder)
  claim counted.delay() == counted.avoidable() + counted.spent_on(:shut)
}

pub fn Hours.add(edit self, track: Track<Activity>) {
  claim @total() == old @total() + track.until - track.from
  claim every heading: Activity {
    @spent_on(heading) == old @spent_on(heading) + track.time_in(heading)
  }

  for i, span in track.spans {
    invariant @total() == old @total() + track.spans[..i].sum(each => each.until - each.from)

    @spent_on(span.state) += span.length()
  }
}
