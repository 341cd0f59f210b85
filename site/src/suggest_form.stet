// The form with which any member adds an option to the open round.
import icons { Icon }
import ../../src/options
import ./layout { Field }

pub view SuggestForm(group_id: Text, round_id: Text) {
  <form
    class="inline-form"
    on.submit={
      await Server.options.suggest(group_id, round_id, form)
      form.reset()
    }
  >
    <Field label="Suggest an option" name="name" required autocomplete="off"/>
    <Field label="Note (optional)" name="note" autocomplete="off"/>
    <button><Icon name={icons.plus}/>"Suggest"</button>
  </form>
}
