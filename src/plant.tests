// The clients that the tests of escalations, questions and lifts use. Subscribers 1 and 9 have the
// fixed addresses A and S, and subscribers 2 and 3 have none.
import server/scenarios { Checkpoint, checkpoint, start, wait, write_file }
import ./agents { Agent }

// A subscriber's id, and its `to`, `bit` and `after`.
pub type Listed = (Int, Int, Int, Int)

pub const usual_escalations: List<Listed> = [(1, 9, 4, 3), (2, 9, 4, 3)]

pub fn list_escalations(escalations: [Listed]) {
  addresses = [(1, "127.0.0.1:9101"), (9, "127.0.0.1:9109")]
  var text = agents.with_addresses(agents.list_of([1, 2, 3, 9], [100]), addresses)
  for (id, to, bit, after) in escalations {
    escalate = "\{\"to\": {to}, \"bit\": {bit}, \"after\": {after}}"
    text = text.replace("\"id\": {id},", "\"id\": {id}, \"escalate\": {escalate},")
  }

  write_file("clients.json", text)
}

pub data Plant { sensor: Agent, at_a: Agent, at_s: Agent, began: Checkpoint }

// Restarts the server with these escalations. The times below count from then.
pub fn Plant.new(escalations: [Listed] = usual_escalations) -> Plant {
  sensor = Agent(100, "sensor")
  at_a = Agent.at(1, 9101)
  at_s = Agent.at(9, 9109)
  list_escalations(escalations)
  start([])
  Plant { sensor, at_a, at_s, began: checkpoint() }
}

// This isn't changed by setting the server's clock.
pub fn Plant.elapsed(self) -> Duration { Duration.from_ms(checkpoint().since - @began.since) }

pub fn Plant.wait_until(self, time: Duration) { wait(time - @elapsed()) }

// The agent's first notice with a sequence above `after`, which has to come between these times.
pub fn Plant.new_notice(self, agent: Agent, after: u64, from: Duration, by: Duration) -> [u64; 3] {
  loop {
    notice = agent.whole_notice(by - @elapsed()) else panic("no new notice came by {by}")
    if notice[0] > after {
      expect from <= @elapsed() <= by
      return notice
    }
  }
}

// The next notice at S, which has to come between these times.
pub fn Plant.notice_at_s(self, from: Duration, by: Duration) -> [u64; 3]? {
  notice = @at_s.whole_notice(by - @elapsed())
  expect from <= @elapsed() <= by
  notice
}

pub fn Plant.escalations_logged(self) -> List<Text> {
  @began.log_lines().filter_map(line => copy line.strip_prefix("warn: escalated overdue alarms "))
}

pub fn Plant.lifts_logged(self) -> List<Text> {
  @began.log_lines().filter_map(line => copy line.strip_prefix("info: lifted a mask "))
}
