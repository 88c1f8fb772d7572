// A breakdown's log, and the form that adds a note to it.
import locale
import ../../src/log { Line }

pub view BreakdownLog(id: Text, lines: [Line]) {
  <section id="log" class="card stack">
    <h2>"Log"</h2>
    <ol class="log">
      for line in lines {
        <li class.note={line.is_note}>
          <span class="prose">{line.text}</span>
          <small class="muted">"{locale.date_time(line.at)} · {line.by}"</small>
        </li>
      }
    </ol>
    <form
      class="row note-form"
      on.submit={
        await Server.log.add_note(id, form)
        form.reset()
      }
    >
      <div>
        <input
          name="note"
          aria-label="Note"
          placeholder="What did you notice?"
          required
          autocomplete="off"
        />
      </div>
      <button>"Add note"</button>
    </form>
  </section>
}
