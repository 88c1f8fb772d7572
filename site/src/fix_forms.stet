// The forms that post a fix and edit one.
import editing { Draft }
import locale
import widgets/toasts
import ../../src/faults { ListedFault }
import ../../src/fixes { FixDetails }
import ../../src/offers { ShownFix }
import ../../src/preparations { ListedPreparation }
import ./layout { Field }
import ./parts { FormButtons, FormDialog, PreparationPicker }

pub view NewFix(fault: ListedFault, listed: [ListedPreparation], on.close) {
  var draft = Draft<FixDetails>.blank()

  <FormDialog title="Post a fix" on.close={on.close()}>
    <form
      edits={edit @draft}
      key={fault.id}
      on.submit={
        _ = await Server.fixes.post(fault.id, form)
        toasts.show("Your fix is on the list.", kind: :success)
        on.close()
      }
    >
      <FixFields draft={edit @draft} fault={fault} listed={listed}/>
      <FormButtons accept="Post" on.cancel={on.close()}/>
    </form>
  </FormDialog>
}

pub view FixEditor(fault: ListedFault, saved: ShownFix, listed: [ListedPreparation], on.close) {
  var draft = Draft.of(saved.details)

  <FormDialog title="Edit the fix" on.close={on.close()}>
    <form
      edits={edit @draft}
      key={saved.id}
      on.submit={
        await Server.fixes.update(saved.id, form)
        on.close()
      }
    >
      <FixFields draft={edit @draft} fault={fault} listed={listed}/>
      if saved.worked + saved.failed > 0 {
        <p class="muted">
          "It keeps its record. If this is really a different fix, post a new one."
        </p>
      }
      <FormButtons accept="Save" on.cancel={on.close()}/>
    </form>
  </FormDialog>
}

// The preparations come first here too, as they do wherever a fix is shown.
view FixFields(edit draft: Draft<FixDetails>, fault: ListedFault, listed: [ListedPreparation]) {
  live required = listed.filter(it => fault.details.safety_steps.has(it.id))

  if not @required.is_empty() {
    <p class="alert warning">
      "Every fix for this fault starts with: {locale.list(@required.map(it => Text(it.details.name)))}."
    </p>
  }
  <PreparationPicker
    legend="What has to be done first?"
    hint="Whatever these need is added for you."
    choices={listed.filter(it => not fault.details.safety_steps.has(it.id))}
    chosen={edit @draft.preparations}
  />
  <PreparationPicker
    legend="What has to be put back first?"
    hint="Only for a live fix, such as one that needs the power on. What has to go back before these is added for you."
    choices={listed}
    chosen={edit @draft.needs_put_back}
    is_put_back
  />
  <div class="name-and-minutes">
    <Field
      label="The fix"
      placeholder="Clean the infeed photo-eye"
      value={edit @draft.title}
      required
    />
    <Field label="Minutes of work" inputmode="numeric" value={edit @draft.minutes} required/>
  </div>
  <label>"How to do it" <textarea value={edit @draft.instructions}></textarea></label>
}
