// When `settle` issues a settlement, and when it says that nothing has changed.

import ./archive { History }
import ./warranty/drops { Drops }
import ./warranty/forms { Form }
import ./warranty/sampling { Part }
import ./warranty/warranty { Settlement }

// `dropped` is what `next` has lost since the latest settlement. A new contract is no reason by
// itself, and nor are new costs that keep their group's total.
pub fn is_due(history: History, next: Settlement, dropped: Drops) -> Bool {
  // The first settlement is always issued.
  (some(latest), some(form)) = (history.latest, history.latest_form) else return true

  // A changed line is issued even if it moves no money.
  if latest.lines != next.lines { return true }

  // A drop is issued so that it only has to be confirmed once.
  if dropped.count() > 0 { return true }

  // News of a part is issued so that losing it later is a drop.
  form.keeps_parts and has_news(latest.parts, form, next.parts)
}

// Whether a part is new, or its highest revision or its state differs. States are only compared if
// the earlier settlement's form keeps them.
fn has_news(earlier: [Part], form: Form, next: [Part]) -> Bool {
  // With no news, going back to the earlier parts loses nothing.
  claim result or drops.lost_parts(next, earlier).is_empty()

  if earlier == next { return false }  // This usual case needs no index.

  by_id = earlier.group_by(part => part.id)
  not next.all(part => {
    by_id.get(part.id) is some(kept) and kept.any(each => is_up_to_date(each, form, part))
  })
}

fn is_up_to_date(kept: Part, form: Form, part: Part) -> Bool {
  kept.revision == part.revision and (not form.keeps_states or kept.state == part.state)
}
