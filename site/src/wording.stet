// How the page puts things into words.
import ./accounts { Line }
import ./calendar { Time, hours_text, time_text }
import ./differences { Compared, Measure, Verdict }
import ./hold_ups { Blocker }
import ./hours { Activity }
import ./job { Job, Work }
import ./readings { Amount, Reading }

pub table heading(activity: Activity) -> Str {
  :handwork     => "Handwork"
  :usual_drying => "Usual drying"
  :damp         => "Added by the damp"
  :dry_book     => "No press: dry book in it"
  :full_press   => "No press: in proper use"
  :no_binder    => "Waiting for a binder"
  :shut         => "Shop shut"
}

pub table label(line: Line) -> Str {
  :spent_on(activity)    => heading(activity)
  :drying                => "Drying"
  :avoidable             => "avoidable"
  :delay                 => "Delay"
  :foot(:stay_so_far)    => "Stay so far"
  :foot(:whole_stay)     => "Whole stay"
  :foot(:all_jobs_stays) => "All jobs’ stays so far"
}

pub fn amount(shown: Amount) -> Text {
  match shown {
    :hours(length) => hours_text(length)
    :share(points) => "{points}%"
    :no_share => "–"
    :all_of(stay) => "100% of {hours_text(stay)}"
  }
}

pub fn summary(reading: Reading) -> Text {
  handwork = amount(reading.on(:spent_on(:handwork)))
  drying = amount(reading.on(:drying))
  delay = amount(reading.on(:delay))
  avoidable = amount(reading.on(:avoidable))
  "{handwork} handwork · {drying} drying · {delay} delay ({avoidable} avoidable)"
}

// These are the words before a job's title.
pub fn doing(work: Work) -> Text {
  match work {
    :task(kind) => kind.doing
    :emptying(press) => "emptying the {press.label} of"
  }
}

// These are the words after "waiting".
pub fn awaited(work: Work) -> Text {
  match work {
    :task(kind) => "for {kind.noun}"
    :emptying(_) => "to come out"
  }
}

pub fn blocker(in_the_way: Blocker) -> Text {
  match in_the_way {
    :dry_book(press, title, since) =>
      "{title} was still in the {press.label}, though dry since {time_text(since)}."
    :wet_book(press, title, air) => "{title} was drying in the {press.label}, in {air.name} air."
    :loading(press, title) => "{title} was going into the {press.label}."
    :busy(binder, title, work) => "{binder.label} was {doing(work)} {title}."
    :idle(binder) => "{binder.label} was free, but hadn’t begun."
  }
}

pub fn standing(subject: Job, now: Time) -> Text {
  lateness = subject.lateness(now)
  match (subject.left_at(), lateness > 0) {
    (some(_), true) => "Left {hours_text(lateness)} late"
    (some(_), false) => "Left on time"
    (none, true) => "{hours_text(lateness)} overdue"
    (none, false) => "In the shop"
  }
}

pub fn verdict(found: Verdict) -> Text {
  match found {
    :too_soon_to_say => "Too soon to say"
    :gained(0) => "Same"
    :gained(gain) if gain > 0 => "{hours_text(gain)} sooner"
    :gained(gain) => "{hours_text(-gain)} later"
    :sooner_by_at_least(0) => "Sooner"
    :sooner_by_at_least(least) => "At least {hours_text(least)} sooner"
    :later_by_at_least(0) => "Later"
    :later_by_at_least(least) => "At least {hours_text(least)} later"
  }
}

// The comparison has no brace to show that the avoidable line is a subtotal, so its label says so.
pub table measure(counted: Measure) -> Str {
  :jobs_out         => "Jobs out"
  :jobs_late        => "Jobs late"
  :hours_late       => "Hours late in all"
  :line(:avoidable) => "Avoidable in all"
  :line(line)       => label(line)
}

pub fn figure(counted: Measure, number: Int) -> Text {
  if is_in_jobs(counted) { "{number}" } else { hours_text(number) }
}

pub fn difference(row: Compared) -> Text {
  if row.difference() == 0 { return "unchanged" }
  gap = figure(row.measure, row.difference().abs())
  if row.difference() > 0 { return "{gap} more" }
  if is_in_jobs(row.measure) { "{gap} fewer" } else { "{gap} less" }
}

fn is_in_jobs(counted: Measure) -> Bool { counted is :jobs_out | :jobs_late }
