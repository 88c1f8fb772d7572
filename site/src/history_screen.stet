// Past breakdowns, and the faults that have cost the most time.
import locale
import extra/data_table { DataTable, FilterOption, Query }
import ../../src/faults { ListedFault }
import ../../src/history { FaultCost, Past, Summary }
import ../../src/rows { Outcome }
import ./downtime { length_text }
import ./layout { Shell }

table outcome_label(outcome: Outcome) -> Str {
  :fixed             => "Fixed"
  :fixed_another_way => "Fixed another way"
  :false_alarm       => "False alarm"
}

view HistoryScreen(
  edit search: Text = "",
  edit filter: Text = "",
  edit sort: Text = "",
  edit page: Int = 1,
  edit page_size: Int = 25,
) at "/history" in Shell {
  live summary = await Server.history.last_30_days()
  live known = await Server.faults.list()
  live found = await Server.history.list(Query {
    search: @search,
    filter: @filter,
    sort: @sort,
    page: @page,
    page_size: @page_size,
  })

  live query = Query {
    search: @search,
    filter: @filter,
    sort: @sort,
    page: @page,
    page_size: @page_size,
  }

  live columns = columns_for(@known)
  live table = data_table.table(
    @found.rows,
    it => it.id,
    @columns,
    @query,
    default_sort: "-started",
    server_total: @found.total,
    is_loading: @found.query != @query,
    on.query: (@search, @filter, @sort, @page, @page_size) = value.parts(),
  )

  <title>"History"</title>
  <header>
    <hgroup>
      <h1>"The last 30 days"</h1>
      <p>"Breakdowns that have ended, without the false alarms."</p>
    </hgroup>
  </header>
  <Totals summary={@summary}/>
  if @summary.costliest.first() is some(worst) {
    <section>
      <h2>"Where the time went"</h2>
      <ol class="costs">
        for cost in @summary.costliest { <CostBar cost={cost} longest={worst.downtime}/> }
      </ol>
    </section>
  }
  <section>
    <h2 id="past">"All past breakdowns"</h2>
    <DataTable table={@table} label="Past breakdowns" empty="No breakdown has ended yet.">
      view cell(past, field) { <PastCell past={past} field={field}/> }
    </DataTable>
  </section>
}

fn columns_for(known: [ListedFault]) -> List<data_table.Column> {
  by_fault = known.map(it => FilterOption {
    value: it.id,
    label: "{it.details.machine}: {it.details.title}",
  })

  by_outcome = Outcome.all.map(it => FilterOption { value: it.name, label: outcome_label(it) })
  [
    data_table.column("fault", "Fault", options: by_fault, cell_class: "wrap"),
    data_table.column("started", "Stopped"),
    data_table.column("outcome", "Outcome", options: by_outcome),
    data_table.column("attempts", "Attempts"),
    data_table.column("downtime", "Downtime", numeric: true),
  ]
}

view PastCell(past: Past, field: Str) {
  match field {
    "fault" => {
      <a class="row-link" href="/breakdowns/{past.id}">{past.fault}</a>
      <small class="muted below">{past.machine}</small>
    }
    "started" => "{locale.date_time(past.started)}"
    "outcome" => <span class="badge" class.success={past.outcome is :fixed}>
      {outcome_label(past.outcome)}
    </span>
    "attempts" => "{past.attempts}"
    else => <span class="minutes">{length_text(past.downtime)}</span>
  }
}

view Totals(summary: Summary) {
  live count = summary.breakdowns

  <dl class="stats">
    <div><dt>"Breakdowns"</dt><dd>"{@count}"</dd></div>
    <div><dt>"Downtime"</dt><dd>{length_text(summary.downtime)}</dd></div>
    if @count > 0 {
      <div><dt>"Average stop"</dt><dd>{length_text(summary.downtime / @count)}</dd></div>
      <div><dt>"Fixed at the first try"</dt><dd>"{summary.fixed_first_try} of {@count}"</dd></div>
    }
  </dl>
}

view CostBar(cost: FaultCost, longest: Duration) {
  <li>
    <div>
      <a href="/faults/{cost.id}">{cost.fault}</a>
      <small class="muted below">
        "{cost.machine} · {cost.breakdowns.with_noun("breakdown", "breakdowns")}"
      </small>
    </div>
    <div class="bar" style.width="{100 * cost.downtime.ms() / max(1, longest.ms())}%"></div>
    <span class="minutes">{length_text(cost.downtime)}</span>
  </li>
}
