// Undo and Redo, for everything that's been entered.
import icons { Icon }
import extra/undo
import ../rules/enquiries { Enquiry }

const pause = 500ms

// Each change is a step of its own, unless it's made while `is_typing`. Then the step goes on until
// there's a pause.
pub view UndoButtons(edit enquiry: Enquiry, edit is_typing: Bool) {
  var history = undo.History<Enquiry>.new(max_steps: 200)
  var settled = @enquiry
  live is_changing = @enquiry != @settled

  fn settle() {
    if @is_changing { @history.record(@settled) }
    @settled = @enquiry
    @is_typing = false
  }

  task end_step {
    restart on @enquiry, @is_typing

    if @is_typing { await sleep(pause) }
    settle()
  }

  fn go_back() {
    settle()
    @history.undo(edit @settled)
    @enquiry = @settled
  }

  fn go_forward() {
    @history.redo(edit @settled)
    @enquiry = @settled
  }

  <button
    class="ghost icon"
    aria-label="Undo"
    data-tip="Undo"
    disabled={not @is_changing and not @history.can_undo()}
    on.click={go_back()}
  >
    <Icon name={icons.undo_2}/>
  </button>
  <button
    class="ghost icon"
    aria-label="Redo"
    data-tip="Redo"
    disabled={@is_changing or not @history.can_redo()}
    on.click={go_forward()}
  >
    <Icon name={icons.redo_2}/>
  </button>
}
