// The buttons for the clock, for a new labyrinth and for help.
import icons { Icon }
import ./help
import ./pace
import ./play

pub view Transport() {
  <footer class="transport">
    <Switch
      label="Pause"
      keys="P"
      icon={icons.pause}
      is_on={pace.is_paused}
      on.flip={play.toggle_pause()}
    />
    <Switch
      label="Hurry"
      keys="F"
      icon={icons.fast_forward}
      is_on={pace.is_hurried}
      on.flip={pace.toggle_hurry()}
    />
    <button
      class="ghost icon end"
      aria-label="New labyrinth"
      data-tip="New labyrinth"
      on.click={play.offer_new_labyrinth()}
    >
      <Icon name={icons.dices}/>
    </button>
    <button
      class="ghost icon"
      aria-label="Help"
      data-tip="Help"
      data-tip-keys="?"
      on.click={help.open()}
    >
      <Icon name={icons.circle_question_mark}/>
    </button>
  </footer>
}

view Switch(label: Str, keys: Str, icon: icons.Drawing, is_on: Bool, on.flip) {
  <button
    class="ghost"
    aria-pressed={is_on}
    data-tip={label}
    data-tip-keys={keys}
    on.click={on.flip()}
  >
    <Icon name={icon}/>{label}
  </button>
}
