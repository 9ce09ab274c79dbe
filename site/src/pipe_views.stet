// The small marks that show a half's condition and a home's standing, in the same colors
// everywhere.
import ../../share/pipe { Condition, Standing }

pub view HalfTag(condition: Condition) {
  <span class="half-tag"><span class="fill is-{condition.name}"></span>{condition.label}</span>
}

pub view StandingBadge(standing: Standing) {
  <span class="badge standing is-{standing.name}">{standing.label}</span>
}
