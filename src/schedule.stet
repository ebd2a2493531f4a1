// Finds the subscribers that have overdue alarms, without visiting the others. It's worked out from
// the saved state and the list of clients, and catches up with the store whenever it's asked.
import ./clients { ClientId, Clients, Escalation }
import ./deadlines { Deadlines }
import ./state { State }
import ./waits { Waits }

pub shared port Schedule = Timetable { jobs_due, next_overdue, waits_of }

data Supervised { id: ClientId, escalation: Escalation }

pub type Timetable {
  // This is sorted by supervisor and then by id, and gives each its place among the deadlines.
  supervised: List<Supervised>,
  places: Map<ClientId, Size>,

  // When each subscriber's first alarm is overdue, and when the first that isn't escalated is.
  overdue: Deadlines,
  unescalated: Deadlines,

  // How far it has read in the store's edits to waits.
  position: Int? = none,

  // When it last read a subscriber's waits. None that it has read counts from later than this.
  last_read: Moment = Moment.epoch(),

  // A wait is rewound when the clock is set back to before its start, so that it counts from then.
  // Its new start is kept here until it's saved, since the disk may be full.
  rewound: Map<ClientId, Waits> = Map(),
}

pub type Job =
  // The alarm may be overdue only by a start that isn't saved yet, so this carries any such starts.
  | escalate(ClientId, unsaved: Waits?)
  | save_rewound(ClientId, Waits)

pub fn Timetable.new(clients: Clients) -> Timetable {
  var supervised = clients.escalations().map(((id, escalation)) => Supervised { id, escalation })
  supervised.sort_by(it => (it.escalation.to, it.id))
  var places = Map<ClientId, Size>()
  for place, subscriber in supervised { places[subscriber.id] = place }
  unset = Deadlines(supervised.size)
  Timetable { supervised, places, overdue: unset, unescalated: unset }
}

// Returns at most `limit` jobs. Escalations come first, since somebody is waiting for those.
pub fn Timetable.jobs_due(edit self, saved: State, now: Moment, limit: Size) -> List<Job> {
  @catch_up(saved, now)
  var due = List<Job>(), first = 0
  while due.size < limit and @unescalated.next_passed(first, now) is some(place) {
    id = @supervised[place].id
    due.push(:escalate(id, unsaved: @rewound.get(id)))
    first = place + 1
  }

  for id, rewound in @rewound {
    if due.size == limit { break }
    due.push(:save_rewound(id, rewound))
  }

  due
}

// The first of this supervisor's subscribers, at or above `lowest`, that has an overdue alarm.
pub fn Timetable.next_overdue(
  edit self,
  saved: State,
  now: Moment,
  supervisor: ClientId,
  lowest: ClientId,
) -> ClientId? {
  @catch_up(saved, now)
  first = @supervised.partition_point(it => (it.escalation.to, it.id) < (supervisor, lowest))
  found = @supervised[try @overdue.next_passed(first, now)]

  // The places after this supervisor's belong to the next one.
  if found.escalation.to == supervisor { found.id } else { none }
}

// The subscriber's saved waits, with any new starts that haven't been saved yet.
pub fn Timetable.waits_of(self, saved: State, id: ClientId) -> Waits {
  var waits = saved.waits_of(id)
  if @rewound.get(id) is some(rewound) { waits.rewind_like(rewound) }
  waits
}

fn Timetable.catch_up(edit self, saved: State, now: Moment) {
  for id in @subscribers_to_read(saved, now) { @update(saved, id, now) }
  @position = saved.waits_position()
}

// Usually that's just those whose saved waits have been edited since the last time.
fn Timetable.subscribers_to_read(self, saved: State, now: Moment) -> List<ClientId> {
  // Nothing has been read yet.
  position = @position else return saved.subscribers()

  // Any wait may now start in the future, and need rewinding, though it hasn't been edited.
  was_clock_set_back = now < @last_read
  if was_clock_set_back { return saved.subscribers() }

  // The store remembers only so many edits.
  saved.waits_edited_since(position) else saved.subscribers()
}

// Rewinds any of the subscriber's waits that start in the future, and sets its deadlines.
fn Timetable.update(edit self, saved: State, id: ClientId, now: Moment) {
  var waits = @waits_of(saved, id)
  waits.rewind(now)
  @last_read = now
  if waits == saved.waits_of(id) { _ = @rewound.swap_remove(id) } else { @rewound[id] = waits }

  place = @places.get(id) else return
  after = @supervised[place].escalation.after
  shown = saved.shown(id)
  @overdue.set(place, waits.deadline(shown, after))
  @unescalated.set(place, waits.deadline(shown & ~waits.escalated, after))
}
