// Hours split among handwork, drying and delay, as a bar and as an account that adds up.
import ./accounts { Account, Line }
import ./hours { Activity, Hours }
import ./units
import ./wording

// Unlike the ruler, the bar is to scale.
pub view SplitBar(counted: Hours) {
  <span class="split-bar" aria-hidden="true">
    for activity in Activity.all if counted.spent_on(activity) > 0 {
      <span class="is-{activity.name}" style.flex-grow="{counted.spent_on(activity)}"></span>
    }
  </span>
}

pub view Statement(account: Account) {
  shown = units.chosen.amounts(account.counted)

  <SplitBar counted={account.counted}/>
  <dl class="account">
    for i, line in accounts.lines(account.foot) key i {
      figure = if line is :foot(_) {
        wording.whole_stay(units.chosen, account.stay)
      } else {
        wording.part_of_stay(line.part_of(shown), units.chosen, account.stay)
      }

      match line {
        :spent_on(:handwork) => <Row line={line} figure={figure} class="head keyed is-handwork"/>
        :spent_on(part) => <Row line={line} figure={figure} class="part keyed is-{part.name}"/>
        :drying | :delay => <Row line={line} figure={figure} class="head"/>
        :avoidable => <Row line={line} figure={figure} class="brace late"/>
        :foot(_) => <Row line={line} figure={figure} class="total"/>
      }
    }
  </dl>
}

view Row(line: Line, figure: Str, ...div) {
  <div ...><dt>{wording.label(line)}</dt><dd>{figure}</dd></div>
}
