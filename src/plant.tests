// The clients that the tests of escalations, questions and lifts use. Subscribers 1 and 9 have the
// fixed addresses A and S, and subscribers 2 and 3 have none.
import server/scenarios { Checkpoint, checkpoint, power_loss, start, wait }
import ./agents { Agent }
import ./client_lists { ClientList, Escalate }

// A subscriber's id, and its `to`, `bit` and `after`.
pub type Listed = (Int, Int, Int, Int)

pub const usual_escalations: List<Listed> = [(1, 9, 4, 3), (2, 9, 4, 3)]

pub const address_a = "127.0.0.1:9101"
pub const address_s = "127.0.0.1:9109"

pub fn plant_list(escalations: [Listed] = usual_escalations) -> ClientList {
  var list = ClientList(subscribers: [1, 2, 3, 9], publishers: [100])
    .with_address(1, address_a)
    .with_address(9, address_s)
  for (id, to, bit, after) in escalations {
    list = list.with_escalate(id, Escalate { to, bit, after })
  }

  list
}

pub data Plant { sensor: Agent, at_a: Agent, at_s: Agent, began: Checkpoint }

// Restarts the server with these escalations. The times below count from then.
pub fn Plant.new(escalations: [Listed] = usual_escalations) -> Plant {
  sensor = Agent(100, "sensor")
  at_a = Agent.at(1, 9101)
  at_s = Agent.at(9, 9109)
  plant_list(escalations).write()
  start([])
  Plant { sensor, at_a, at_s, began: checkpoint() }
}

// This isn't changed by setting the server's clock.
pub fn Plant.elapsed(self) -> Duration { Duration.from_ms(checkpoint().since - @began.since) }

pub fn Plant.wait_until(self, time: Duration) { wait(time - @elapsed()) }

// The agent's first notice with a sequence above `after`, which has to come between these times.
pub fn Plant.new_notice(self, agent: Agent, after: u64, from: Duration, by: Duration) -> [u64; 3] {
  loop {
    notice = agent.whole_notice(by - @elapsed()) else panic("no new notice came by {by}")
    if notice[0] > after {
      expect from <= @elapsed() <= by
      return notice
    }
  }
}

// The next notice at S, which has to come between these times.
pub fn Plant.notice_at_s(self, from: Duration, by: Duration) -> [u64; 3]? {
  notice = @at_s.whole_notice(by - @elapsed())
  expect from <= @elapsed() <= by
  notice
}

pub fn Plant.escalations_logged(self) -> List<Text> {
  @began.log_lines().filter_map(line => copy line.strip_prefix("warn: escalated overdue alarms "))
}

pub fn Plant.lifts_logged(self) -> List<Text> {
  @began.log_lines().filter_map(line => copy line.strip_prefix("info: lifted a mask "))
}

// The notice of a subscriber that has no fixed address, once everything has settled and the power
// has failed.
pub fn settled_notice(id: u8) -> [u64; 3] {
  wait(5s)
  power_loss()
  start([])
  wait(2s)
  var desk = Agent { ..Agent(id, "desk {id}"), counter: 100 }
  desk.notice_after(:subscribe) else panic("a subscription brings a notice")
}
