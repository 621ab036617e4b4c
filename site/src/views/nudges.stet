// Buttons that adjust the chosen band half a meter at a time, for keyboards and small screens.
import icons { Icon }
import ../pencil
import ../rules/gesture { Nudge }

pub view Nudges() {
  <div class="nudges slot-{pencil.slot}" role="group" aria-label="Adjust the band">
    <span class="species-name">{pencil.order.species.label}</span>
    <NudgeButton way={:riverward} label="Toward the river">
      <Icon name={icons.arrow_left}/>
    </NudgeButton>
    <NudgeButton way={:inland} label="Inland"><Icon name={icons.arrow_right}/></NudgeButton>
    <NudgeButton way={:narrower} label="Narrower">"Narrower"</NudgeButton>
    <NudgeButton way={:wider} label="Wider">"Wider"</NudgeButton>
  </div>
}

view NudgeButton(way: Nudge, label: Str, children: view()) {
  <button class="small" aria-label={label} title={label} on.click={pencil.nudge(way)}>
    children()
  </button>
}
