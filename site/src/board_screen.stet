// The first screen, which has the known faults.
import ../../src/faults
import ./layout { Shell }

view BoardScreen() at "/" in Shell {
  live known = await Server.faults.list()

  <header><h1>"What's wrong?"</h1></header>
  if @known.is_empty() { <p class="empty">"No faults are listed yet."</p> }
  <ul class="list">
    for fault in @known {
      <li>
        <div>
          <span class="fault-title">{fault.details.title}</span>
          <small>{fault.details.machine}</small>
        </div>
      </li>
    }
  </ul>
}
