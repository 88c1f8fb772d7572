// The first screen, where a technician finds the fault that has stopped the line.
import icons { Icon }
import text_search
import ../../src/account
import ../../src/breakdowns { Stopped }
import ../../src/faults { ListedFault }
import ../../src/preparations
import ../../src/put_backs { Unfinished }
import ./downtime { RunningTime }
import ./fault_forms { NewFault }
import ./layout { Shell }

view BoardScreen(edit search: Text = "") at "/" in Shell {
  live known = await Server.faults.list()
  live stopped = await Server.breakdowns.stopped()
  live unfinished = await Server.put_backs.unfinished()
  live listed = await Server.preparations.list()
  live is_lead = await Server.account.is_lead()
  live found = @known.filter(fault => matches(fault, @search))
  live retired = @found.filter(fault => fault.is_retired)
  var is_adding = false

  if not @stopped.is_empty() { <StoppedNow stopped={@stopped}/> }
  if not @unfinished.is_empty() { <StillToPutBack unfinished={@unfinished}/> }
  <header>
    <hgroup>
      <h1>"What's wrong?"</h1>
      <p>"Find the fault to see which fix to try first."</p>
    </hgroup>
    if @is_lead {
      <button class="primary" on.click={@is_adding = true}>
        <Icon name={icons.plus}/>"Add a fault"
      </button>
    }
  </header>
  if @known.is_empty() {
    <GettingStarted is_lead={@is_lead}/>
  } else {
    <input
      class="search"
      type="search"
      aria-label="Search the faults"
      placeholder="Machine, fault or alarm code"
      value={edit @search}
    />
    if @found.is_empty() {
      <p class="empty">"No fault matches that. Try fewer words, or ask a lead to list it."</p>
    }
    <FaultTiles faults={@found.filter(fault => not fault.is_retired)}/>
    if not @retired.is_empty() {
      <details>
        <summary>{@retired.size.with_noun("retired fault", "retired faults")}</summary>
        <FaultTiles faults={@retired}/>
      </details>
    }
  }
  if @is_adding {
    <NewFault listed={@listed} on.close={@is_adding = false}/>
  }
}

fn matches(fault: ListedFault, search: Str) -> Bool {
  words = "{fault.details.machine} {fault.details.title} {fault.details.symptoms}"
  search.split(' ').list().all(word => text_search.contains(words, word))
}

view StoppedNow(stopped: [Stopped]) {
  <h2>"Stopped now"</h2>
  <ul class="tiles stopped">
    for breakdown in stopped {
      <li>
        <a class="card tile down" href="/breakdowns/{breakdown.id}">
          <span class="machine">{breakdown.machine}</span>
          <strong>{breakdown.title}</strong>
          <span class="muted">"Reported by {breakdown.started_by}"</span>
          <span class="clock"><span>"Down for"</span><RunningTime since={breakdown.since}/></span>
        </a>
      </li>
    }
  </ul>
}

view StillToPutBack(unfinished: [Unfinished]) {
  <h2>"Still to put back"</h2>
  <ul class="tiles unfinished">
    for breakdown in unfinished {
      <li>
        <a class="card tile" href="/breakdowns/{breakdown.id}">
          <span class="machine">{breakdown.machine}</span>
          <strong>{breakdown.title}</strong>
          <span class="muted">
            "{breakdown.steps.with_noun("step", "steps")}, {breakdown.minutes} min in all"
          </span>
        </a>
      </li>
    }
  </ul>
}

view FaultTiles(faults: [ListedFault]) {
  <ul class="tiles">
    for fault in faults {
      <li>
        <a
          class="card tile"
          href="/faults/{fault.id}"
          aria-label="{fault.details.title}, {fault.details.machine}"
        >
          <span class="machine">{fault.details.machine}</span>
          <strong class="fault-title">{fault.details.title}</strong>
          <span class="muted symptoms">{fault.details.symptoms}</span>
        </a>
      </li>
    }
  </ul>
}

view GettingStarted(is_lead: Bool) {
  if is_lead {
    <div class="card stack">
      <h2>"Set up the board"</h2>
      <ol class="getting-started">
        <li>
          <a href="/preparations">"List the preparations"</a>
          ", such as cutting the power, with the minutes that each takes."
        </li>
        <li>"Add the faults that stop your lines."</li>
        <li><a href="/people">"Invite your technicians"</a>", who post their fixes."</li>
      </ol>
    </div>
  } else {
    <p class="empty">"No faults are listed yet. Your lead adds them."</p>
  }
}
