// A volunteer on the clinic's roster. They needn't have an account, since a coordinator can work
// the board for them.
import ../share/duty { Duty }
import ./topic { TopicId }

pub type VolunteerId = Text

pub type VolunteerName = Text
  where not it.is_blank() and it.char_count() <= 60, "Enter a name of up to 60 characters."

pub data Volunteer {
  id: VolunteerId,
  name: VolunteerName,
  training: List<TopicId> = [],
  duty: Duty = :off,
  came_on_duty: Moment = Moment.epoch(),
  account: Text? = none,
}

pub fn Volunteer.is_trained_in(self, topics: [TopicId]) -> Bool {
  claim result == (every topic in topics { @training.has(topic) })

  topics.all(topic => @training.has(topic))
}
