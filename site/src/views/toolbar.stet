// The buttons that act on the whole story.
import icons { Icon }
import ../state/desk
import ./icon_button { IconButton }

pub view Toolbar() {
  <div class="row end">
    <IconButton label="Undo" disabled={not desk.can_undo} on.click={desk.undo_change()}>
      <Icon name={icons.undo_2}/>
    </IconButton>
    <IconButton label="Redo" disabled={not desk.can_redo} on.click={desk.redo_change()}>
      <Icon name={icons.redo_2}/>
    </IconButton>
  </div>
}
