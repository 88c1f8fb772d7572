// Two technicians do anything, in any order, and the server has to agree with a plain model.
import server/scenarios { TestClient }
import ./attempts
import ./corrections
import ./main { play }
import ./plant { Plant, set_up }
import ./ticks

type Prep = power | guard | ladder

// These are in the order that the plant posts them.
table Job | title: Str     | work: Int {
  belt    | "Tighten belt" | 3
  reset   | "Reset drive"  | 12
  wipe    | "Wipe sensor"  | 5
  clear   | "Clear chute"  | 1
}

type Move = tick(Prep) | untick(Prep) | record(Job, Bool) | take_back(Job) | reopen | start

fn preps_for(job: Job) -> List<Prep> {
  match job {
    :belt | :clear => [:power, :guard]
    :wipe => [:ladder]
    :reset => []
  }
}

type Model {
  earlier: List<(Job, Bool)> = [],  // the attempts on earlier breakdowns
  tried: Map<Job, Bool> = Map(),
  ticks: Map<Prep, Bool> = Map(),
}

fn Model.is_fixed(self) -> Bool { @tried.any((_, worked) => worked) }

fn Model.apply(edit self, move: Move) {
  match move {
    :start if @is_fixed() => self = Model {
      earlier: @earlier + @tried.map((job, worked) => (job, worked)),
    }
    :reopen if @is_fixed() => {
      @tried.retain((_, worked) => not worked)
      @ticks.clear()
    }
    _ if @is_fixed() => {}
    :tick(prep) if prep != :guard or @ticks.get(:power) == true => @ticks[prep] = true
    :untick(prep) if @ticks.has(prep) => @ticks[prep] = false
    :take_back(job) => _ = @tried.swap_remove(job)
    :record(job, worked)
        if not @tried.has(job) and preps_for(job).all(it => it == :ladder or @ticks.has(it)) => {
      @tried[job] = worked
      if job == :wipe and not worked and not @ticks.has(:ladder) { @ticks[:ladder] = true }
    }
    else => {}
  }
}

fn Model.minutes(self, job: Job) -> Int {
  to_do = preps_for(job).filter(prep => @ticks.get(prep) != true)
  job.work + to_do.sum(prep => [4, 6, 3][Int(prep)])
}

fn Model.order(self) -> List<Text> {
  left = Job.all.filter(job => not @is_fixed() and not @tried.has(job))
  ranked = left.sorted_by(job => {
    results = @earlier.filter(it => it.0 == job)
    minutes_per_success =
      1_000_000 * @minutes(job) * (results.size + 2) / (results.count(it => it.1) + 1)
    (minutes_per_success, @minutes(job))
  })

  ranked.map(job => "{job.title} {@minutes(job)}")
}

fn send(plant: Plant, who: TestClient, id: Str, move: Move) {
  preps = [copy plant.power, copy plant.guard, copy plant.ladder]
  jobs = [copy plant.belt, copy plant.reset, copy plant.wipe, copy plant.clear]
  seen = plant.look(id)
  match move {
    :tick(prep) => {
      revision = seen.steps.first_where(it => it.id == preps[Int(prep)])?.revision else 0
      who.send(Server.ticks.tick(id, preps[Int(prep)], revision))
    }
    :untick(prep) => who.send(Server.ticks.untick(id, preps[Int(prep)]))
    :record(job, worked) =>
      _ = who.send(Server.attempts.record(id, jobs[Int(job)], worked, seen.corrections))
    :take_back(job) => who.send(Server.corrections.take_back(id, jobs[Int(job)], seen.corrections))
    :reopen => who.send(Server.corrections.reopen(id, seen.corrections))
    :start => {}
  }
}

test "the order always matches a plain model" (moves: [(Bool, Move); 30]) with scenarios {
  set_time_limit(2m)
  play(() => {
    plant = set_up()
    var model = Model {}, id = plant.start()
    for (is_ann, move) in moves {
      if move is :start { id = plant.start() }
      send(plant, if is_ann { plant.ann } else { plant.bo }, id, move) catch refusal {
        expect refusal.kind is :invalid
      }

      model.apply(move)
      expect plant.order(id) == model.order()
    }
  })
}
