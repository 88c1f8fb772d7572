// The forms that add a preparation and edit one. It can only need those that are `above` it.
import editing { Draft }
import ../../src/preparations { ListedPreparation, PreparationDetails }
import ./layout { Field }
import ./parts { FormButtons, FormDialog, PreparationPicker }

pub view NewPreparation(above: [ListedPreparation], on.close) {
  var draft = Draft<PreparationDetails>.blank()

  <FormDialog title="New preparation" on.close={on.close()}>
    <form
      edits={edit @draft}
      key={1}
      on.submit={
        _ = await Server.preparations.add(form)
        on.close()
      }
    >
      <PreparationFields draft={edit @draft} above={above}/>
      <FormButtons accept="Add" on.cancel={on.close()}/>
    </form>
  </FormDialog>
}

pub view PreparationEditor(saved: ListedPreparation, above: [ListedPreparation], on.close) {
  var draft = Draft.of(saved.details)

  <FormDialog title="Edit the preparation" on.close={on.close()}>
    <form
      edits={edit @draft}
      key={saved.id}
      on.submit={
        await Server.preparations.update(saved.id, form)
        on.close()
      }
    >
      <PreparationFields draft={edit @draft} above={above}/>
      <FormButtons accept="Save" on.cancel={on.close()}/>
    </form>
  </FormDialog>
}

view PreparationFields(edit draft: Draft<PreparationDetails>, above: [ListedPreparation]) {
  <div class="name-and-minutes">
    <Field
      label="Name"
      placeholder="Cut the power and lock out"
      value={edit @draft.name}
      required
      autofocus
    />
    <Field label="Minutes" inputmode="numeric" value={edit @draft.minutes} required/>
  </div>
  <label>
    <input type="checkbox" role="switch" checked={edit @draft.is_safety_step}/>
    "This is a safety step"
  </label>
  <label>"How it's done" <textarea value={edit @draft.instructions}></textarea></label>
  <div class="name-and-minutes">
    <Field
      label="Put back by"
      placeholder="Undo {@draft.name.text()}"
      value={edit @draft.put_back}
    />
    <Field
      label="Minutes to undo"
      inputmode="numeric"
      value={edit @draft.put_back_minutes}
      required
    />
  </div>
  <PreparationPicker
    legend="Only after"
    hint="These come with it wherever it's used, even if a fix doesn't mention them."
    choices={above}
    chosen={edit @draft.needs}
  />
}
