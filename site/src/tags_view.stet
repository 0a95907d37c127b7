// The small pieces by which a container is named wherever it's mentioned.
import ./desk
import ./look { color_of, stage_at }

pub view PortTag(id: Size) {
  call = desk.plan.stow.call(id)
  stage = if call == desk.call.index { "leaving" } else { "staying" }

  <span class="port-tag" data-color={color_of(desk.plan, call)} data-stage={stage}>
    {desk.plan.destination(id)}
  </span>
}

pub view ContainerLink(id: Size) {
  <button class="link digits" on.click={desk.select_container(id)}>
    {desk.plan.stow.containers[id].number}
  </button>
}
