// The jobs that are late so far, with the most overdue first.
import icons { Icon }
import ./accounts
import ./calendar { Time }
import ./choice
import ./job { Job }
import ./readings
import ./shop { Shop }
import ./split { SplitBar }
import ./units
import ./wording

pub view LateJobs(bindery: Shop) {
  late = bindery.late_jobs()

  <section class="late-jobs">
    <h2>"Late jobs"</h2>
    <p class="muted">
      if late.is_empty() {
        "No job is late yet."
      } else {
        "Choose one to go to the moment it got stuck."
      }
    </p>
    for subject in late key subject.ticket.number { <LateJob subject={subject} now={bindery.now}/> }
  </section>
}

view LateJob(subject: Job, now: Time) {
  account = accounts.of_job(subject, now)

  <button class="plain late-job" on.click={choice.choose(subject.ticket.number)}>
    <cite>{subject.ticket.title}</cite>
    <span class="late">{wording.standing(subject, now)} <Icon name={icons.chevron_right}/></span>
    <span class="whole"><SplitBar counted={account.counted}/></span>
    <small class="whole muted">{wording.summary(readings.of(account, units.chosen))}</small>
  </button>
}
