// The small pieces by which a container is named wherever it's mentioned.
import ./desk
import ./look { Stage, color_of, stage_at }

pub view PortTag(id: Size) {
  call = desk.plan.stow.call(id)

  // A box that has gone is drawn faintly, but its tag still has to be readable.
  stage = if stage_at(call, desk.call.index) is :leaving { Stage.leaving } else { Stage.staying }

  <span class="port-tag" data-color={color_of(desk.plan, call)} data-stage={stage.name}>
    {desk.plan.destination(id)}
  </span>
}

pub view ContainerLink(id: Size) {
  <button class="link digits" on.click={desk.select_container(id)}>
    {desk.plan.stow.containers[id].number}
  </button>
}
