// A topic is something that a return can involve, and that a volunteer can be trained in.

pub type TopicId = Text

pub type TopicName = Text
  where not it.is_blank() and it.char_count() <= 30, "Enter a name of up to 30 characters."

// A topic is retired and never deleted, since old returns still name it.
pub data Topic { key id: TopicId, name: TopicName, is_retired: Bool = false }
