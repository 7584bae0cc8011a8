// Hours split among handwork, drying and delay, as a bar and as an account that adds up.
import ./accounts { Account, Line }
import ./hours { Activity, Hours }
import ./readings { Amount }
import ./units
import ./wording

// Unlike the ruler, the bar is to scale.
pub view SplitBar(counted: Hours) {
  <span class="split-bar" aria-hidden="true">
    for activity in Activity.all if counted.spent_on(activity) > 0 {
      <span class="is-{activity.name}" style.flex-grow="{counted.spent_on(activity)}"></span>
    }
  </span>
}

pub view Statement(account: Account) {
  reading = readings.of(account, units.chosen)

  <SplitBar counted={account.counted}/>
  <dl class="account">
    for i, line in accounts.lines(account.foot) key i {
      amount = reading.on(line)
      match line {
        :spent_on(:handwork) => <Row line={line} amount={amount} class="head keyed is-handwork"/>
        :spent_on(part) => <Row line={line} amount={amount} class="part keyed is-{part.name}"/>
        :drying | :delay => <Row line={line} amount={amount} class="head"/>
        :avoidable => <Row line={line} amount={amount} class="brace late"/>
        :foot(_) => <Row line={line} amount={amount} class="total"/>
      }
    }
  </dl>
}

view Row(line: Line, amount: Amount, ...div) {
  <div ...><dt>{wording.label(line)}</dt><dd>{wording.amount(amount)}</dd></div>
}
