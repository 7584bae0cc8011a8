// Hours split among handwork, drying and delay, as a bar and as an account that adds up.
import ./calendar { Quarters }
import ./hours { Activity, Hours }
import ./units
import ./wording

// Unlike the ruler, the bar is to scale.
pub view SplitBar(counted: Hours) {
  <span class="split-bar" aria-hidden="true">
    for activity in Activity.all if counted.spent_on(activity) > 0 {
      <span class="is-{activity.name}" style.flex-grow="{counted.spent_on(activity)}"></span>
    }
  </span>
}

// `stay` comes from the clock, and not from adding up the lines above it.
pub view Account(counted: Hours, stay: Quarters, stay_label: Str) {
  shown = units.chosen.amounts(counted)

  <SplitBar counted={counted}/>
  <dl class="account">
    <Line label="Handwork" amount={shown.handwork} stay={stay} class="head keyed is-handwork"/>
    <Line label="Drying" amount={shown.drying()} stay={stay} class="head"/>
    <Part shown={shown} activity={:usual_drying} stay={stay}/>
    <Part shown={shown} activity={:damp} stay={stay}/>
    <Line label="Delay" amount={shown.delay()} stay={stay} class="head"/>
    <Part shown={shown} activity={:dry_book} stay={stay}/>
    <Part shown={shown} activity={:full_press} stay={stay}/>
    <Part shown={shown} activity={:no_binder} stay={stay}/>
    <Line label="avoidable" amount={shown.avoidable()} stay={stay} class="brace late"/>
    <Part shown={shown} activity={:shut} stay={stay}/>
    <div class="total"><dt>{stay_label}</dt><dd>{wording.whole_stay(units.chosen, stay)}</dd></div>
  </dl>
}

view Part(shown: Hours, activity: Activity, stay: Quarters) {
  <Line
    label={wording.heading(activity)}
    amount={shown.spent_on(activity)}
    stay={stay}
    class="part keyed is-{activity.name}"
  />
}

view Line(label: Str, amount: Int, stay: Quarters, ...div) {
  <div ...><dt>{label}</dt><dd>{wording.part_of_stay(amount, units.chosen, stay)}</dd></div>
}
