// One fault, between breakdowns.
import icons { Icon }
import ../../src/account
import ../../src/faults
import ./fault_forms { FaultEditor }
import ./layout { Shell }

view FaultScreen(id: Text) at "/faults/{id}" in Shell {
  live fault = await Server.faults.one(id)
  live is_lead = await Server.account.is_lead()
  var is_editing = false

  <title>{@fault.details.title}</title>
  <header>
    <hgroup>
      <p class="machine">{@fault.details.machine}</p>
      <h1>{@fault.details.title}</h1>
      <p class="prose">{@fault.details.symptoms}</p>
    </hgroup>
    if @is_lead {
      <button class="ghost" on.click={@is_editing = true}>
        <Icon name={icons.pencil}/>"Edit fault"
      </button>
      <button class="ghost" on.click={await Server.faults.set_retired(id, not @fault.is_retired)}>
        if @fault.is_retired { "Restore fault" } else { "Retire fault" }
      </button>
    }
  </header>
  if @fault.is_retired {
    <p class="alert warning">
      "This fault has been retired, so it takes no new fixes or breakdowns."
    </p>
  }
  if @is_editing {
    <FaultEditor saved={@fault} on.close={@is_editing = false}/>
  }
}
