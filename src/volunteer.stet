// A volunteer on the clinic's roster. They needn't have an account, since a coordinator can work
// the board for them.
import ../share/duty { Duty }
import ./topic { TopicId }

pub type VolunteerId = Text

pub type VolunteerName = Text
  where not it.is_blank() and it.char_count() <= 60, "Enter a name of up to 60 characters."

pub data Volunteer {
  id: VolunteerId,
  name: VolunteerName,
  training: List<TopicId> = [],
  duty: Duty = :off,
  came_on_duty: Moment = Moment.epoch(),
  account: Text? = none,
  leaves_at: Moment? = none,  // Someone without a leaving time counts as staying.
}

pub fn Volunteer.is_trained_in(self, topics: [TopicId]) -> Bool {
  claim result == (every topic in topics { @training.has(topic) })

  topics.all(topic => @training.has(topic))
}

pub fn Volunteer.stays_until(self, end: Moment) -> Bool { (@leaves_at else end) >= end }

pub fn Volunteer.is_due_to_leave(self, now: Moment) -> Bool { @leaves_at is some(at) and at <= now }

// A leaving time as it's shown beside a name. The server says when it has come, since a device's
// clock may be wrong.
pub data Leaving { at: Moment, is_due: Bool }

pub fn Volunteer.leaving(self, now: Moment) -> Leaving? {
  Leaving { at: try @leaves_at, is_due: @is_due_to_leave(now) }
}
