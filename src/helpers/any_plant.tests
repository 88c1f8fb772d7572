// What a scene can read and do on any of the three plants: `Plant`, `Crews` and `Packer`. In each,
// Lee is the lead, and Ann and Bo are technicians.
import server/scenarios { TestClient }
import ../breakdowns
import ../endings
import ../fixes
import ../situation { Situation }
import ../ticks

pub trait AnyPlant {
  lead(self) -> TestClient
  both_steps(self) -> List<Text>  // the ids of "Cut power" and "Remove guard"
}

// ## Reading a breakdown, as Lee

pub fn AnyPlant.look(self, breakdown: Str) -> Situation {
  @lead().send(Server.situation.of(breakdown))
}

// Each remaining fix and the minutes that it would take, best first.
pub fn AnyPlant.order(self, breakdown: Str) -> List<Text> {
  @look(breakdown).remaining.map(it => "{it.fix.details.title} {it.fix.minutes_from_here}")
}

pub fn AnyPlant.in_place(self, breakdown: Str) -> List<Text> {
  @look(breakdown).steps.filter(step => step.in_place is not none).map(step => step.name)
}

pub fn AnyPlant.warnings(self, breakdown: Str) -> List<Text> { copy @look(breakdown).warnings }

pub fn AnyPlant.to_put_back(self, breakdown: Str) -> List<Text> {
  @look(breakdown).put_back_list.filter(it => it.done is none).map(it => it.words)
}

// The put-backs that can be taken back there.
pub fn AnyPlant.done(self, breakdown: Str) -> List<Text> {
  @look(breakdown).put_back_list.filter(it => it.done is not none).map(it => it.words)
}

pub fn AnyPlant.log(self, breakdown: Str) -> List<Text> {
  @look(breakdown).log.map(line => "{line.by}: {line.text}")
}

// ## Working on one, from a screen that's up to date

pub fn AnyPlant.tick(self, who: TestClient, breakdown: Str, step: Str) {
  revision = @look(breakdown).steps.first_where(it => it.id == step)?.revision else 0
  who.send(Server.ticks.tick(breakdown, step, revision))
}

pub fn AnyPlant.tick_both(self, who: TestClient, breakdown: Str) {
  for step in @both_steps() { @tick(who, breakdown, step) }
}

// Closes it as a false alarm, whoever is still at work.
pub fn AnyPlant.close(self, who: TestClient, breakdown: Str) {
  shown = who.send(Server.endings.colleagues(breakdown, none)).map(it => it.hand)
  who.send(Server.breakdowns.close(breakdown, true, @look(breakdown).corrections, shown))
}
