// The shape of an account. A job's sheet, the shop's overview and the comparison all get their
// lines from here, and their labels from wording.stet.
import ./calendar { Quarters, Time }
import ./hours { Activity, Hours, Split }
import ./job { Job }
import ./shop { Shop }

// A line is one heading, a subtotal of several, or the foot, which has them all.
pub type Line = spent_on(Activity) | drying | avoidable | delay | foot(Foot)

pub type Foot = stay_so_far | whole_stay | all_jobs_stays

pub fn lines(foot: Foot) -> List<Line> {
  [
    :spent_on(:handwork),
    :drying,
    :spent_on(:usual_drying),
    :spent_on(:damp),
    :delay,
    :spent_on(:dry_book),
    :spent_on(:full_press),
    :spent_on(:no_binder),
    :avoidable,
    :spent_on(:shut),
    :foot(foot),
  ]
}

pub fn Line.part_of<T: Number>(self, split: Split<T>) -> T {
  match self {
    :spent_on(activity) => split.spent_on(activity)
    :drying => split.drying()
    :avoidable => split.avoidable()
    :delay => split.delay()
    :foot(_) => split.total()
  }
}

// `stay` comes from the clock, and not from adding up what's been counted.
pub data Account { counted: Hours, stay: Quarters, foot: Foot }

pub fn of_job(subject: Job, now: Time) -> Account {
  Account {
    counted: subject.hours(),
    stay: subject.stay(now),
    foot: if subject.left_at() is none { :stay_so_far } else { :whole_stay },
  }
}

pub fn of_shop(bindery: Shop) -> Account {
  Account {
    counted: bindery.hours(),
    stay: bindery.jobs.sum(each => each.stay(bindery.now)),
    foot: :all_jobs_stays,
  }
}
