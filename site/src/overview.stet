// The whole shop's hours so far.
import ./accounts
import ./calendar { hours_text }
import ./replay { Snapshot }
import ./split { Statement }

pub view Overview(snapshot: Snapshot) {
  account = accounts.of_shop(snapshot.shop)
  counted = account.counted

  <section class="shop-hours">
    <h2>"Where the hours have gone"</h2>
    <p class="finding">
      if snapshot.usage.percent_busy() is some(percent) {
        "The binders have been busy " <strong>"{percent}%"</strong> " of the time. "
      }
      "Paste has needed " <strong>{hours_text(counted.drying())}</strong>
      ". Waiting for a press or a binder has cost "
      <strong class="late">{hours_text(counted.avoidable())}</strong> " of working time."
    </p>
    <Statement account={account}/>
  </section>
}
