// The whole shop's hours so far.
import ./calendar { hours_text }
import ./replay { Snapshot }
import ./split { Account }

pub view Overview(snapshot: Snapshot) {
  bindery = snapshot.shop
  counted = bindery.hours()

  <section class="shop-hours">
    <h2>"Where the hours have gone"</h2>
    <p class="finding">
      if snapshot.usage.percent_busy() is some(percent) {
        "The binders have been busy " <strong>"{percent}%"</strong> " of the time. "
      }
      "Paste has needed " <strong>{hours_text(counted.drying())}</strong>
      ". Waiting for a press or a binder has cost "
      <strong class="late">{hours_text(counted.avoidable())}</strong> " of working time."
    </p>
    <Account
      counted={counted}
      stay={bindery.jobs.sum(each => each.stay(bindery.now))}
      stay_label="All jobs’ stays so far"
    />
  </section>
}
