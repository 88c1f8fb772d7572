// One fault, between breakdowns.
import icons { Icon }
import router
import widgets/dialog
import widgets/menus
import ../../src/account
import ../../src/breakdowns
import ../../src/faults { ListedFault }
import ../../src/fixes { FaultFixes }
import ../../src/offers { ShownFix }
import ../../src/preparations { ListedPreparation }
import ./fault_forms { FaultEditor }
import ./fix_card { FixCard, HowTheOrderWorks }
import ./fix_forms { FixEditor, NewFix }
import ./layout { Shell }

view FaultScreen(id: Text) at "/faults/{id}" in Shell {
  live fault = await Server.faults.one(id)
  live posted = await Server.fixes.for_fault(id)
  live stopped = await Server.breakdowns.stopped()
  live listed = await Server.preparations.list()
  live is_lead = await Server.account.is_lead()
  var is_editing = false

  <title>{@fault.details.title}</title>
  <header>
    <hgroup>
      <p class="machine">{@fault.details.machine}</p>
      <h1>{@fault.details.title}</h1>
      <p class="prose">{@fault.details.symptoms}</p>
    </hgroup>
    if @is_lead {
      <button class="ghost" on.click={@is_editing = true}>
        <Icon name={icons.pencil}/>"Edit fault"
      </button>
      <button class="ghost" on.click={await Server.faults.set_retired(id, not @fault.is_retired)}>
        if @fault.is_retired { "Restore fault" } else { "Retire fault" }
      </button>
    }
    if @stopped.first_where(it => it.fault_id == id) is some(breakdown) {
      <a class="button danger big" href="/breakdowns/{breakdown.id}">
        <Icon name={icons.siren}/>"Join the breakdown"
      </a>
    } else if not @fault.is_retired {
      <button
        class="danger big"
        on.click={
          breakdown_id = await Server.breakdowns.start(id)
          router.push("/breakdowns/{breakdown_id}")
        }
      >
        <Icon name={icons.siren}/>"Start a breakdown"
      </button>
    }
  </header>
  if @fault.is_retired {
    <p class="alert warning">
      "This fault has been retired, so it takes no new fixes or breakdowns."
    </p>
  }
  <Fixes fault={@fault} posted={@posted} listed={@listed} is_lead={@is_lead}/>
  if @is_editing {
    <FaultEditor saved={@fault} listed={@listed} on.close={@is_editing = false}/>
  }
}

view Fixes(fault: ListedFault, posted: FaultFixes, listed: [ListedPreparation], is_lead: Bool) {
  var is_posting = false
  var editing_id: Text? = none

  <section>
    <header>
      <h2>"Fixes, best bet first"</h2>
      <a class="button ghost" href="/history?filter=fault:{fault.id}#past">"Past breakdowns"</a>
      if not fault.is_retired {
        <button on.click={@is_posting = true}><Icon name={icons.plus}/>"Post a fix"</button>
      }
    </header>
    if posted.ranked.is_empty() {
      <p class="empty">"There are no fixes to try. If you know one, post it."</p>
    } else {
      <ol class="fixes">
        for i, fix in posted.ranked {
          <FixCard fix={fix} place={i + 1}>
            <FixMenu fix={fix} is_lead={is_lead} on.edit={@editing_id = fix.id}/>
          </FixCard>
        }
      </ol>
      <HowTheOrderWorks/>
    }
    if not posted.retired.is_empty() {
      <details>
        <summary>{posted.retired.size.with_noun("retired fix", "retired fixes")}</summary>
        <ul class="fixes">
          for fix in posted.retired {
            <FixCard fix={fix}>
              <FixMenu fix={fix} is_lead={is_lead} on.edit={@editing_id = fix.id}/>
            </FixCard>
          }
        </ul>
      </details>
    }
  </section>
  if @is_posting {
    <NewFix fault={fault} listed={listed} on.close={@is_posting = false}/>
  }
  if (posted.ranked + posted.retired).first_where(fix => fix.id == @editing_id) is some(fix) {
    <FixEditor fault={fault} saved={fix} listed={listed} on.close={@editing_id = none}/>
  }
}

view FixMenu(fix: ShownFix, is_lead: Bool, on.edit) {
  action set_retired(is_retired: Bool) {
    skip if running

    detail = "Only a lead can bring it back."
    if is_lead or await dialog.confirm("Retire this fix?", detail, accept: "Retire it") {
      await Server.fixes.set_retired(fix.id, is_retired)
    }
  }

  <div class="fix-menu">
    if fix.may_change {
      <menus.Menu class="ghost icon" aria-label="Change {fix.details.title}">
        view label() { <Icon name={icons.ellipsis_vertical}/> }
        <menus.MenuItem on.click={on.edit()}>"Edit"</menus.MenuItem>
        <menus.MenuItem on.click={set_retired(not fix.is_retired)}>
          if fix.is_retired { "Restore" } else { "Retire" }
        </menus.MenuItem>
      </menus.Menu>
    }
  </div>
}
