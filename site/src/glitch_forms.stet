// The forms in which an engineer describes a glitch.
import editing { Draft }
import router
import widgets/dialog
import ../../share/areas { Area }
import ../../src/glitches { DescribedGlitch, Description }
import ./layout { Field }

pub view NewGlitchDialog(on.close) {
  var draft = Draft<Description>.blank().preset((edit new) => new.area.set(:sleep))

  <dialog.Dialog aria-label="New glitch" on.close={on.close()}>
    <form
      edits={edit @draft}
      key="new"
      on.submit={
        id = await Server.glitches.add(form)
        router.push("/glitches/{id}")
      }
    >
      <h2>"New glitch"</h2>
      <DescriptionFields description={edit @draft}/>
      <footer>
        <button type="button" on.click={on.close()}>"Cancel"</button>
        <button class="primary">"Add"</button>
      </footer>
    </form>
  </dialog.Dialog>
}

pub view EditGlitchDialog(glitch: DescribedGlitch, on.close) {
  var draft = Draft.of(glitch.description)

  <dialog.Dialog aria-label="Edit glitch" on.close={on.close()}>
    <form
      edits={edit @draft}
      key={glitch.id}
      on.submit={
        await Server.glitches.update(glitch.id, form)
        on.close()
      }
    >
      <h2>"Edit glitch"</h2>
      <DescriptionFields description={edit @draft}/>
      <footer>
        <button type="button" on.click={on.close()}>"Cancel"</button>
        <button class="primary">"Save"</button>
      </footer>
    </form>
  </dialog.Dialog>
}

view DescriptionFields(edit description: Draft<Description>) {
  <Field
    label="Title"
    value={edit @description.title}
    placeholder="Laptop doesn't wake when the lid is opened"
    autofocus
  />
  <label>
    "Area"
    <select value={edit @description.area}>
      for area in Area.all { <option value={area.name}>{area.label}</option> }
    </select>
  </label>
  <div>
    <label>
      "How to recognize it" <textarea rows="4" value={edit @description.symptoms}></textarea>
    </label>
    <small class="muted">
      "Say what counts and what doesn't, so that testers all count the same thing."
    </small>
  </div>
}
