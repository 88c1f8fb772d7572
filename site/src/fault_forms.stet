// The forms that add a fault and edit one.
import editing
import editing { Draft }
import router
import text_search
import widgets/combobox
import ../../src/faults { FaultDetails, ListedFault }
import ../../src/preparations { ListedPreparation }
import ./layout { Field }
import ./parts { FormButtons, FormDialog, PreparationPicker }

pub view NewFault(listed: [ListedPreparation], on.close) {
  var draft = Draft<FaultDetails>.blank()

  <FormDialog title="New fault" on.close={on.close()}>
    <form
      edits={edit @draft}
      key={1}
      on.submit={
        id = await Server.faults.add(form)
        router.push("/faults/{id}")
      }
    >
      <FaultFields draft={edit @draft} listed={listed}/>
      <FormButtons accept="Add" on.cancel={on.close()}/>
    </form>
  </FormDialog>
}

pub view FaultEditor(saved: ListedFault, listed: [ListedPreparation], on.close) {
  var draft = Draft.of(saved.details)

  <FormDialog title="Edit the fault" on.close={on.close()}>
    <form
      edits={edit @draft}
      key={saved.id}
      on.submit={
        await Server.faults.update(saved.id, form)
        on.close()
      }
    >
      <FaultFields draft={edit @draft} listed={listed}/>
      <FormButtons accept="Save" on.cancel={on.close()}/>
    </form>
  </FormDialog>
}

view FaultFields(edit draft: Draft<FaultDetails>, listed: [ListedPreparation]) {
  live known = Server.faults.list()
  live chosen = @draft.safety_steps.value() else []
  live choices = listed.filter(it => it.details.is_safety_step or @chosen.has(it.id))

  <Field
    label="Fault"
    placeholder="Cartons jam at the infeed"
    value={edit @draft.title}
    required
    autofocus
  />
  <div>
    <label>
      "Machine"
      <combobox.Combobox
        aria-label="Machine"
        placeholder="Line 2 case packer"
        no_options=""
        text={@draft.machine.text()}
        options={machines_like(@known else [], @draft.machine.text())}
        form-part={edit @draft.machine}
        on.input={editing.enter(edit @draft.machine, value)}
        on.pick={editing.enter(edit @draft.machine, value)}
      >
        view row(machine) { {machine} }
      </combobox.Combobox>
    </label>
  </div>
  <label>"How to recognize it" <textarea value={edit @draft.symptoms}></textarea></label>
  <PreparationPicker
    legend="Safety steps for every fix"
    hint="These go before each of this fault's fixes, whoever posts it."
    choices={@choices}
    chosen={edit @draft.safety_steps}
  />
}

fn machines_like(known: [ListedFault], typed: Str) -> List<Text> {
  var machines = List<Text>()
  for fault in known {
    machine = fault.details.machine
    if text_search.contains(machine, typed) and not machines.has(machine) { machines.push(machine) }
  }

  machines
}
