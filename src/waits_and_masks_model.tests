// Compares escalations, reports, masks and lifts with plain lists of waits and masks. Those follow
// README.md's sections "Masks that run out" and "Supervisors", and share no code with the server.
// The clock moves by whole minutes, and each `after` and limit ends in half a minute, so the
// seconds that the steps themselves take decide nothing.
import server/scenarios { move_clock, power_loss, start, wait }
import ./agents { Agent, accepted, with_server }
import ./plant { Listed, Plant, plant_list }

with scenarios

// Subscribers 2 and 3 supervise each other, and subscriber 1 has one of them or nobody.
type Id = Int where 1 <= it <= 3
type Bit = Int where 0 <= it <= 2
type Minutes = Int where -3 <= it <= 3
type Limit = Int where 1 <= it <= 3
data Setting { first_has: Id, bit: Bit, minutes: Id }

type Step =
  | post(Id, Bit)
  | acknowledge(Id, Bit)
  | mask(Id, Bit)
  | mask_for(Id, Bit, Limit)
  | unmask(Id, Bit)
  | move(Minutes)
  | pass_a_minute
  | lose_power(Minutes, Setting)

type Steps = List<Step> where it.size <= 20

data Wait { since: Int, was_escalated: Bool = false }

// Each mask is kept by itself, until its own end or an unmask.
data Mask { id: Int, bit: Int, end: Int? }

data Model {
  listed: List<Listed>,
  minute: Int = 0,
  pending: Set<(Int, Int)> = Set(),
  masks: List<Mask> = [],
  waits: Map<(Int, Int), Wait> = Map(),
  logged: List<Text> = [],
  lifts_logged: List<Text> = [],
}

fn Setting.listed(self) -> List<Listed> {
  after = 60 * @minutes - 30
  var listed: List<Listed> = [(2, 3, @bit, after), (3, 2, 0, 90)]
  if @first_has != 1 { listed.push((1, @first_has, @bit, after)) }
  listed.sorted()
}

fn Model.masked(self) -> Set<(Int, Int)> { Set.of(@masks.map(it => (it.id, it.bit))) }

fn Model.update_waits(edit self) {
  shown = @pending.difference(@masked())
  @waits.retain((alarm, _) => shown.has(alarm))
  for alarm in shown {
    edit wait = @waits.get_or_insert(alarm, Wait { since: @minute })
    wait.since = min(wait.since, @minute)
  }
}

fn Model.overdue(self, id: Int, after: Int) -> List<Int> {
  [0, 1, 2].filter(bit => @waits.get((id, bit)) is some(it) and 60 * (@minute - it.since) >= after)
}

fn bits_of(numbers: [Int]) -> u64 { numbers.sum(bit => u64(1) << bit) }

fn Model.lift_masks(edit self) {
  was_masked = @masked()
  now = @minute
  @masks.retain(mask => not (mask.end is some(end) and end <= now))
  lifted = was_masked.difference(@masked())
  for id in 1..=3 {
    run_out = [0, 1, 2].filter(bit => lifted.has((id, bit)))
    if run_out.is_empty() { continue }
    @lifts_logged.push("subscriber={id} bits=0x{bits_of(run_out).hex(16)}")
  }
}

fn Model.settle(edit self) {
  @lift_masks()
  @update_waits()
  for (id, to, bit, after) in copy @listed {
    overdue = @overdue(id, after)
    if overdue.all(it => @waits[(id, it)].was_escalated) { continue }
    for it in overdue { @waits[(id, it)].was_escalated = true }
    @logged.push("subscriber={id} supervisor={to} bits=0x{bits_of(overdue).hex(16)}")
    @pending.add((to, bit))
    @update_waits()
  }
}

fn Agent.all_overdue(self) -> List<(u64, u64)> {
  var reports = List<(u64, u64)>(), from: u64 = 0
  loop {
    (id, bits) = @overdue(from) else panic("each question is answered")
    if bits == 0 { return reports }
    reports.push((id, bits))
    from = id + 1
  }
}

test "escalations, reports and lifts agree with plain lists of waits and masks" (
  first: Setting,
  steps: Steps,
) {
  with_server(() => {
    var model = Model { listed: first.listed() }, plant = Plant(model.listed)
    var panels = [plant.at_a, Agent(2, "second"), Agent(3, "third")], sequences = [u64(0); 3]
    desks = [Agent(1, "desk 1"), Agent(2, "desk 2"), Agent(3, "desk 3")]
    for step in steps {
      match step {
        :post(id, bit) => {
          expect plant.sensor.post(u64(id), 1 << bit) == accepted
          model.pending.add((id, bit))
        }
        :acknowledge(id, bit) => {
          _ = panels[id - 1].notice_after(:acknowledge(sequences[id - 1], 1 << bit))
          if not model.masked().has((id, bit)) { model.pending.swap_remove((id, bit)) }
        }
        :mask(id, bit) => {
          _ = panels[id - 1].notice_after(:mask(1 << bit))
          model.masks.push(Mask { id, bit, end: none })
        }
        :mask_for(id, bit, minutes) => {
          _ = panels[id - 1].notice_after(:mask_for(1 << bit, seconds: u64(60 * minutes - 30)))
          model.masks.push(Mask { id, bit, end: model.minute + minutes })
        }
        :unmask(id, bit) => {
          _ = panels[id - 1].notice_after(:unmask(1 << bit))
          model.masks.retain(mask => (mask.id, mask.bit) != (id, bit))
        }
        :move(minutes) => model.move_clocks(minutes)
        :pass_a_minute => model.move_clocks(1)
        :lose_power(minutes, setting) => {
          power_loss()
          model.move_clocks(minutes)
          model.listed = setting.listed()
          plant_list(model.listed).write()
          start([])
        }
      }

      wait(200ms)
      model.settle()
      expect plant.escalations_logged().sorted() == model.logged.sorted()
      expect plant.lifts_logged().sorted() == model.lifts_logged.sorted()
      for id in 1..=3 {
        supervised = model.listed.filter(it => it.1 == id)
        reports = supervised.map(it => (u64(it.0), bits_of(model.overdue(it.0, it.3))))
        expect desks[id - 1].all_overdue() == reports.filter(it => it.1 != 0)

        edit panel = panels[id - 1]
        notice = panel.notice_after(:subscribe) else panic("no notice")
        expect notice[1] == bits_of([0, 1, 2].filter(bit => model.waits.has((id, bit))))
        expect notice[2] == bits_of([0, 1, 2].filter(bit => model.masked().has((id, bit))))
        sequences[id - 1] = notice[0]
      }
    }

    expect plant.elapsed() < 30s
  })
}

fn Model.move_clocks(edit self, minutes: Int) {
  move_clock(1m * minutes)
  @minute += minutes
}
