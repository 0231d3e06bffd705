// The dialogs in which the platform team lists a feature, or rewords one.
import editing { Draft }
import widgets/dialog
import ../../src/features { ManagedFeature, Wording }
import ./layout { Field }

pub view NewFeatureDialog(on.close) {
  var draft = Draft<Wording>.blank().preset((edit new) => new.kind.set(:existing))

  <dialog.Dialog aria-label="New feature" on.close={on.close()}>
    <form
      edits={edit @draft}
      key={1}
      on.submit={
        _ = await Server.features.add(form)
        form.reset()
        on.close()
      }
    >
      <h2>"List a feature"</h2>
      <WordingFields wording={edit @draft}/>
      <footer>
        <button type="button" on.click={on.close()}>"Cancel"</button>
        <button class="primary">"List it"</button>
      </footer>
    </form>
  </dialog.Dialog>
}

pub view EditFeatureDialog(feature: ManagedFeature, on.close) {
  var draft = Draft.of(feature.prompt.wording)

  <dialog.Dialog aria-label="Edit the feature" on.close={on.close()}>
    <form
      edits={edit @draft}
      key={feature.prompt.id}
      on.submit={
        await Server.features.reword(feature.prompt.id, form)
        on.close()
      }
    >
      <h2>"Edit the feature"</h2>
      if feature.answer_count > 0 {
        <p class="alert warning">
          "This has {feature.answer_count.with_noun("answer", "answers")}, which will still count. To ask about something different, list a new feature."
        </p>
      }
      <WordingFields wording={edit @draft}/>
      <footer>
        <button type="button" on.click={on.close()}>"Cancel"</button>
        <button class="primary">"Save"</button>
      </footer>
    </form>
  </dialog.Dialog>
}

view WordingFields(edit wording: Draft<Wording>) {
  <Field label="Name" value={edit @wording.name} required autofocus autocomplete="off"/>
  <label>
    "Description"
    <textarea aria-label="Description" rows="3" value={edit @wording.description}></textarea>
    <small>"Say what it does for an engineer, without selling it."</small>
  </label>
  <fieldset>
    <legend>"Does it exist yet?"</legend>
    <label>
      <input type="radio" name="kind" value="existing" checked={edit @wording.kind}/>
      "Yes, and we might keep it"
    </label>
    <label>
      <input type="radio" name="kind" value="proposed" checked={edit @wording.kind}/>
      "No, but we might add it"
    </label>
  </fieldset>
}
