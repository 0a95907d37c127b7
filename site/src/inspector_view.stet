// Explains the selected slot: its code, what's in it, and what has to move for that to come off.
import ./desk
import ./lifts { Dig }
import ./search_view { Finder }
import ./slot { Slot }
import ./stack_view { StackSide }
import ./tags_view { ContainerLink, PortTag }
import ./wording

pub view Inspector() {
  <aside class="panel inspector" id="inspector" aria-label="Selected slot">
    <Finder/>
    <Decoded slot={desk.selected.slot}/>
    if desk.selected.id is some(id) {
      <ContainerCard id={id}/>
    } else {
      <p class="vacancy">"No container is listed in this slot."</p>
    }
  </aside>
}

view Decoded(slot: Slot) {
  <h2 class="sr-only" aria-live="polite">"Slot {slot.code()}"</h2>
  <dl class="decoded">
    <Pair name="Bay" digits={slot.bay} meaning={wording.bay_meaning(slot.bay)}/>
    <Pair name="Row" digits={slot.row} meaning={wording.row_meaning(slot.row)}/>
    <Pair
      name="Tier"
      digits={slot.tier}
      meaning={wording.tier_meaning(slot, desk.plan.manifest.floors)}
    />
  </dl>
}

view Pair(name: Str, digits: Int, meaning: Str) {
  <div>
    <dt><small>"{name} "</small><b class="digits">{digits.zero_pad(2)}</b></dt>
    <dd>{meaning}</dd>
  </div>
}

view ContainerCard(id: Size) {
  container = desk.plan.stow.containers[id]

  <section class="container">
    <header>
      <h3 class="digits">{container.number}</h3>
      <span class="muted">"{container.feet} ft"</span>
      <PortTag id={id}/>
    </header>
    if container.slot != desk.selected.slot {
      <p class="muted listed">
        "It's listed as {container.slot.code()}, which overlaps this slot."
      </p>
    }
    for index, fault in desk.plan.faults[id] key index {
      <p class="fault">
        <b>"{wording.fault_title(fault)}. "</b> {wording.fault_detail(desk.plan, id, fault)}
      </p>
    }
    if not desk.plan.faults[id].is_empty() {
      <small class="muted">"It's on line {container.line} of the list."</small>
    }
    <Roommates id={id}/>
    <Verdict id={id}/>
    <div class="beside-stack">
      // A new key stops any lifts that are being played.
      <StackSide key={(id, desk.call.index, desk.list)} id={id}/>
      if desk.dig is some(dig) { <Lifts dig={dig}/> } else { <NotLeaving id={id}/> }
    </div>
    if desk.dig is some(dig) and not container.slot.is_on_deck() and not desk.is_hold_covered {
      <small class="muted caution">
        if dig.covers.is_empty() {
          "The hatch cover has to come off too. Boxes that it carries in other rows aren't counted. "
        } else {
          "The list gives no cover for some boxes in the hold, so lifts may be missing. "
        }
        {wording.cover_advice}
      </small>
    }
  </section>
}

view Roommates(id: Size) {
  others = desk.plan.stow.occupants(desk.selected.slot).into_list().filter(other => other != id)

  if others.is_empty() { return }
  <p class="roommates">
    "Also in this slot:"
    for other in others.sorted() { <ContainerLink id={other}/> }
  </p>
}

view Verdict(id: Size) {
  (title, detail) = wording.verdict(desk.plan, desk.call, id)

  <p class="verdict"><b>"{title}. "</b> {detail}</p>
}

view Lifts(dig: Dig) {
  on_deck = dig.lifts.count(id => desk.plan.stow.slot(id).is_on_deck())

  <ol class="lifts">
    for index, id in dig.lifts[..on_deck] key id { <Lift id={id} turn={index + 1}/> }
    for cover in dig.covers {
      <li class="cover">
        <span class="lid"></span>
        <span class="name">{wording.cover_name(desk.plan.stow.covers.all[cover])}</span>
        <b class="fate">"Open"</b>
      </li>
    }
    for index, id in dig.lifts[on_deck..] key id { <Lift id={id} turn={on_deck + index + 1}/> }
  </ol>
}

view Lift(id: Size, turn: Int) {
  <li>
    <span class="turn">{turn}</span>
    <ContainerLink id={id}/>
    if desk.call.extra_moves.has(id) {
      <b class="fate">"Reload"</b>
    } else {
      <span class="fate muted">"Comes off"</span>
    }
    <small>
      <span class="digits">{desk.plan.stow.slot(id).code()}</span> <PortTag id={id}/>
    </small>
  </li>
}

view NotLeaving(id: Size) {
  <div>
    <ul class="blocked" aria-label="Boxes that it blocks">
      for target in desk.call.blocked_by(id) {
        <li>
          <ContainerLink id={target}/>
          <small class="digits">{desk.plan.stow.slot(target).code()}</small>
        </li>
      }
    </ul>
    if desk.plan.calls.get(desk.plan.stow.call(id)) is some(own) {
      <p class="outlook">
        if own.is_buried(id) { "At {own.place.name} it's buried under later cargo. " }
        <button class="link" on.click={desk.follow_to_its_port(id)}>
          "See it at {own.place.name}"
        </button>
      </p>
    }
  </div>
}
