// The dialog for starting again in another household.
import widgets/dialog
import ../play
import ../rules/household { HouseNumber }
import ../save

pub view NewHome(on.close) {
  var house: HouseNumber? = play.suggest_house()
  var wants_cat = play.has_cat

  // The warning is about one week, so it goes if another tab saves a different one.
  live other_tabs = save.watch(on.outside_save: on.close())

  fn move_in() {
    play.start_over(@house else return, @wants_cat)
    on.close()
  }

  <dialog.Dialog aria-label="Another household" on.close={on.close()}>
    <form on.submit={move_in()}>
      // The focus starts here, where a key that's still being pressed can't send the form.
      <h2 tabindex="-1" autofocus>"Another household"</h2>
      <p>
        "Each number has its own people and troubles, so you can replay one or give it to a friend. "
        "This replaces your week at No. {play.house}."
      </p>
      <label>"House number, from 1 to 9999" <input inputmode="numeric" value={edit @house}/></label>
      <label>
        <input type="checkbox" checked={edit @wants_cat}/>
        "With a cat, for a harder week"
      </label>
      <footer>
        <button type="button" on.click={on.close()}>"Stay here"</button>
        <button class="primary" disabled={@house is none}>"Move in"</button>
      </footer>
    </form>
  </dialog.Dialog>
}
