// Hours split among handwork, drying and delay, as a bar and as an account that adds up.
import ./calendar { Quarters, hours_text }
import ./hours { Activity, Hours }
import ./wording

// Unlike the ruler, the bar is to scale.
pub view SplitBar(counted: Hours) {
  <span class="split-bar" aria-hidden="true">
    for activity in Activity.all if counted.spent_on(activity) > 0 {
      <span class="is-{activity.name}" style.flex-grow="{counted.spent_on(activity)}"></span>
    }
  </span>
}

// `stay` comes from the clock, and not from adding up the lines above it.
pub view Account(counted: Hours, stay: Quarters, stay_label: Str) {
  <SplitBar counted={counted}/>
  <dl class="account">
    <Line label="Handwork" length={counted.handwork} class="head keyed is-handwork"/>
    <Line label="Drying" length={counted.drying()} class="head"/>
    <Part counted={counted} activity={:drying}/>
    <Part counted={counted} activity={:damp}/>
    <Line label="Delay" length={counted.delay()} class="head"/>
    <Part counted={counted} activity={:dry_book}/>
    <Part counted={counted} activity={:full_press}/>
    <Part counted={counted} activity={:no_binder}/>
    <Line label="avoidable" length={counted.avoidable()} class="brace late"/>
    <Part counted={counted} activity={:shut}/>
    <Line label={stay_label} length={stay} class="total"/>
  </dl>
}

view Part(counted: Hours, activity: Activity) {
  <Line
    label={wording.heading(activity)}
    length={counted.spent_on(activity)}
    class="part keyed is-{activity.name}"
  />
}

view Line(label: Str, length: Quarters, ...div) {
  <div ...><dt>{label}</dt><dd>{hours_text(length)}</dd></div>
}
