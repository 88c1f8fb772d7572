// The list of preparations, which everyone reads and leads edit.
import icons { Icon }
import locale
import extra/sortable { Sortable }
import ../../src/account
import ../../src/preparations { ListedPreparation }
import ./layout { Shell }
import ./parts { StepIcon }
import ./preparation_forms { NewPreparation, PreparationEditor }

view PreparationsScreen() at "/preparations" in Shell {
  live saved = await Server.preparations.list()
  live is_lead = await Server.account.is_lead()
  live listed = with_moves(
    @saved,
    Server.preparations.move.pending.map(call => (call.args.id, call.args.before)),
  )
  var is_adding = false
  var editing_id: Text? = none

  <title>"Preparations"</title>
  <header>
    <hgroup>
      <h1>"Preparations"</h1>
      <p>
        "What's done before a fix, always in this order."
        if @is_lead { " Drag one to move it." }
      </p>
    </hgroup>
    if @is_lead {
      <button class="primary" on.click={@is_adding = true}>
        <Icon name={icons.plus}/>"Add a preparation"
      </button>
    }
  </header>
  if @listed.is_empty() {
    <p class="empty">
      "None are listed yet. A lead adds them, such as cutting the power or removing a guard."
    </p>
  } else if @is_lead {
    <Sortable
      items={@listed}
      id={it => it.id}
      name={it => it.details.name}
      label="Preparations"
      by_handle_only
      on.move={Server.preparations.move(value.id, value.before)}
    >
      view row(shown) {
        <PreparationRow shown={shown} listed={@listed}>
          <button
            class="ghost"
            aria-label="Edit {shown.details.name}"
            on.click={@editing_id = shown.id}
          >
            "Edit"
          </button>
          verb = if shown.is_retired { "Restore" } else { "Retire" }
          <button
            class="ghost"
            aria-label="{verb} {shown.details.name}"
            on.click={await Server.preparations.set_retired(shown.id, not shown.is_retired)}
          >
            {verb}
          </button>
        </PreparationRow>
      }
    </Sortable>
  } else {
    <ul class="list">
      for shown in @listed {
        <li><PreparationRow shown={shown} listed={@listed}/></li>
      }
    </ul>
  }
  if @is_adding {
    <NewPreparation above={@listed} on.close={@is_adding = false}/>
  }
  if @listed.find_where(it => it.id == @editing_id) is some(at) {
    <PreparationEditor saved={@listed[at]} above={@listed[..at]} on.close={@editing_id = none}/>
  }
}

// A row that has been dropped stays there while the server is being asked.
fn with_moves(saved: [ListedPreparation], moves: [(Text, Text?)]) -> List<ListedPreparation> {
  var listed: List<ListedPreparation> = saved
  for (id, before) in moves {
    moved = listed.remove(listed.find_where(it => it.id == id) else continue)
    listed.insert(listed.find_where(it => it.id == before) else listed.size, moved)
  }

  listed
}

view PreparationRow(shown: ListedPreparation, listed: [ListedPreparation], children: view()) {
  live details = shown.details
  live needs = listed.filter(it => @details.needs.has(it.id)).map(it => Text(it.details.name))

  <div class="preparation" class.retired={shown.is_retired}>
    <StepIcon is_safety_step={@details.is_safety_step}/>
    <div class="words">
      <strong>{@details.name}</strong>
      if shown.is_retired { " " <span class="badge">"Retired"</span> }
      if not @details.instructions.is_blank() { <p class="muted prose">{@details.instructions}</p> }
      if not @needs.is_empty() { <p class="needs">"Only after: {locale.list(@needs)}"</p> }
      <p class="muted put-back-by">
        "Put back by: {shown.put_back_words}, {@details.put_back_minutes} min"
      </p>
    </div>
    <span class="minutes">"{@details.minutes} min"</span>
    <div class="row">children()</div>
  </div>
}
