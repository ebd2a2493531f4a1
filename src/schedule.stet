// Finds the subscribers that have overdue alarms, without visiting the others. It's worked out from
// the saved state and the list of clients, and catches up with the store whenever it's asked.
import ./clients { ClientId, Clients, Escalation }
import ./deadlines { Deadlines }
import ./state { State }
import ./waits { Waits }

pub shared port Schedule = Timetable { due }

data Supervised { id: ClientId, escalation: Escalation }

pub type Timetable {
  // A subscriber's place in this list is its place among the deadlines.
  supervised: List<Supervised>,
  places: Map<ClientId, Size>,
  unescalated: Deadlines,

  // How far it has read in the store's edits to waits.
  position: Int? = none,

  // No wait that it has read counts from later than this.
  latest_start: Moment = Moment.epoch(),

  // The waits that count from when the clock was set back, until that's saved. The disk may be
  // full.
  rewound: Map<ClientId, Waits> = Map(),
}

// A subscriber that has rewound waits to save, or an overdue alarm that hasn't been escalated.
pub data Due { id: ClientId, rewound: Waits? }

pub fn Timetable.new(clients: Clients) -> Timetable {
  supervised = clients.escalations().map(((id, escalation)) => Supervised { id, escalation })
  var places = Map<ClientId, Size>()
  for place, subscriber in supervised { places[subscriber.id] = place }
  Timetable { unescalated: Deadlines(supervised.size), supervised, places }
}

// Returns at most `limit` subscribers, of which those to escalate come first.
pub fn Timetable.due(edit self, saved: State, now: Moment, limit: Size) -> List<Due> {
  @catch_up(saved, now)
  var due = List<Due>(), first = 0
  while due.size < limit and @unescalated.next_passed(first, now) is some(place) {
    id = @supervised[place].id
    due.push(Due { id, rewound: @rewound.get(id) })
    first = place + 1
  }

  for id, rewound in @rewound {
    if due.size == limit { break }
    due.push(Due { id, rewound })
  }

  due
}

fn Timetable.catch_up(edit self, saved: State, now: Moment) {
  edited = if @position is some(position) and now >= @latest_start {
    saved.waits_edited_since(position)
  } else {
    none
  }

  for id in edited else saved.subscribers() { @update(saved, id, now) }
  @position = saved.waits_position()
}

fn Timetable.update(edit self, saved: State, id: ClientId, now: Moment) {
  saved_waits = saved.waits_of(id)
  var waits = copy saved_waits
  if @rewound.get(id) is some(rewound) { waits.rewind_like(rewound) }
  waits.rewind(now)
  @latest_start = now
  if waits == saved_waits { _ = @rewound.swap_remove(id) } else { @rewound[id] = waits }

  place = @places.get(id) else return
  after = @supervised[place].escalation.after
  shown = saved.mailbox(id).notice().bits
  @unescalated.set(place, waits.deadline(shown & ~waits.escalated, after))
}
