// Changing someone's name.
import editing { Draft }
import widgets/dialog
import ../../src/account { UserName }
import ../../src/renaming
import ./layout { Field }

// `name` has to be their name as it was when this opened, and not a query's. A draft that followed
// the query would take in someone else's change, and saving over that has to be refused.
pub view RenameDialog(title: Str, id: Str, name: UserName, on.close) {
  var draft = Draft.of(name)

  <dialog.Dialog aria-label={title} on.close={on.close()}>
    <form
      edits={edit @draft}
      key={id}
      on.submit={
        await Server.renaming.rename(id, form)
        await on.close()
      }
    >
      <h2>{title}</h2>
      <Field label="Name" value={edit @draft} required autocomplete="off"/>
      <footer>
        <button type="button" on.click={on.close()}>"Cancel"</button>
        <button class="primary">"Save"</button>
      </footer>
    </form>
  </dialog.Dialog>
}
