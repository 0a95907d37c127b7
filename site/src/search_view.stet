// The field in which any slot's code, or a container's number, is looked up.
import widgets/combobox
import ./desk
import ./search { Match, matches_for, why_no_match }
import ./selection { of_code }
import ./tags_view { PortTag }

pub view Finder() {
  var typed = ""
  live matches = matches_for(desk.plan.stow, @typed)

  fn pick(found: Match) {
    @typed = ""
    match found {
      :code(slot) => desk.select(of_code(desk.plan.stow, slot))
      :container(id) => desk.select_container(id)
    }
  }

  <search>
    <combobox.Combobox
      aria-label="Find a slot or a container"
      placeholder="Type any slot, such as 140282, or a container"
      text={@typed}
      options={@matches}
      mode={:auto_highlight}
      no_options=""
      style.width="100%"
      on.input={@typed = value}
      on.pick={pick(value)}
    >
      view row(found) {
        match found {
          :code(slot) => <span>"Explain slot " <b class="digits">{slot.code()}</b></span>
          :container(id) => {
            container = desk.plan.stow.containers[id]
            <span>
              <span class="digits">"{container.number} {container.slot.code()} "</span>
              <PortTag id={id}/>
            </span>
          }
        }
      }
    </combobox.Combobox>

    // This isn't left to the list, which closes at Enter, just when the reason is wanted.
    if @matches.is_empty() and not @typed.is_blank() {
      <small role="status">{why_no_match(@typed)}</small>
    }
  </search>
}
