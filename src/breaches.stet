// What `fed` warns of. A hand feeding is recorded whichever rules it broke.
import ./ledger { Ledger }
import ./orders { HandFeeding }
import ./schedule { Plan }
import ./stamp { Stamp }

// The ledger has the feeding already.
pub fn warnings(fed: HandFeeding, plan: Plan, ledger: Ledger, now: Stamp) -> List<Text> {
  var broken = List<Text>()
  if broke_gap(fed, plan, ledger, now) {
    broken.push("this broke the minimum gap between feedings")
  }

  grams = ledger.grams_on(plan.tank, fed.day)
  if grams > plan.ration {
    broken.push("this broke the daily ration, with {grams} of {plan.ration} g on {fed.day}")
  }

  if ledger.orders.is_fasting(plan.tank, fed.at.wall) { broken.push("this broke a fast") }

  broken
}

// Whether another feeding is less than a gap from this one, before or after.
fn broke_gap(fed: HandFeeding, plan: Plan, ledger: Ledger, now: Stamp) -> Bool {
  var distances = ledger.orders.hand_feedings(plan.tank)
    .filter(other => other.id != fed.id)
    .map(other => fed.distance(other, now))
  if ledger.last_dispensed(plan.tank) is some(last) { distances.push(fed.at.distance(last, now)) }

  ledger.dispensed_near(plan.tank, fed.at.wall, plan.gap)
    or distances.any(distance => distance < plan.gap)
}
