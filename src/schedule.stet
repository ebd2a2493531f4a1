// Finds the subscribers that have overdue alarms, without visiting the others. It's worked out from
// the saved state and the list of clients, and catches up with the store whenever it's asked.
import ./clients { ClientId, Clients, Escalation }
import ./deadlines { Deadlines }
import ./state { State }

pub shared port Schedule = Timetable { due }

data Supervised { id: ClientId, escalation: Escalation }

pub type Timetable {
  // A subscriber's place in this list is its place among the deadlines.
  supervised: List<Supervised>,
  places: Map<ClientId, Size>,
  unescalated: Deadlines,

  // How far it has read in the store's edits to waits.
  position: Int? = none,
}

pub fn Timetable.new(clients: Clients) -> Timetable {
  supervised = clients.escalations().map(((id, escalation)) => Supervised { id, escalation })
  var places = Map<ClientId, Size>()
  for place, subscriber in supervised { places[subscriber.id] = place }
  Timetable { unescalated: Deadlines(supervised.size), supervised, places }
}

// At most `limit` subscribers that have an overdue alarm which hasn't been escalated.
pub fn Timetable.due(edit self, saved: State, now: Moment, limit: Size) -> List<ClientId> {
  @catch_up(saved)
  var due = List<ClientId>(), first = 0
  while due.size < limit and @unescalated.next_passed(first, now) is some(place) {
    due.push(@supervised[place].id)
    first = place + 1
  }

  due
}

fn Timetable.catch_up(edit self, saved: State) {
  edited = if @position is some(position) { saved.waits_edited_since(position) } else { none }
  for id in edited else saved.subscribers() { @update(saved, id) }
  @position = saved.waits_position()
}

fn Timetable.update(edit self, saved: State, id: ClientId) {
  place = @places.get(id) else return
  after = @supervised[place].escalation.after
  waits = saved.waits_of(id)
  shown = saved.mailbox(id).notice().bits
  @unescalated.set(place, waits.deadline(shown & ~waits.escalated, after))
}
