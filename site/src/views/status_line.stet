import icons { Icon }
import ../state/desk

pub view StatusLine() {
  is_done = desk.status.is_fully_checked()

  <p class="standing {if is_done { "tone-cleared" } else { "tone-thin" }}" role="status">
    <Icon name={if is_done { icons.circle_check } else { icons.circle_dashed }}/>
    <span>
      for i, phrase in desk.status.phrases() key i {
        if i > 0 { " " }
        <span class="phrase">{phrase}</span>
      }
    </span>
  </p>
}
