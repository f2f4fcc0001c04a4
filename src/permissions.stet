// Who may do what with a return. access.stet works out a caller's standing, and asks this table.

pub type Step =
  | pick_up    // Take it for oneself.
  | hand_over  // Give it to someone else.
  | move_on    // Finish preparing it, or put it back in the queue.
  | judge      // Approve it, or send it back.
  | amend      // Add a topic, correct its number, or say that its client has left or come back.
  | overrule   // Take a topic off once work has begun, or reopen it once it's done.
  | combine    // Make one return of it and another.

pub type Standing = coordinator | holder | bystander

// Returns why not, or none if they may. The first row that matches wins.
pub table refusal(step: Step, standing: Standing, is_held: Bool, has_helped: Bool) -> Str? {
  :judge             | _            | _     | true => "You helped prepare this return, so you can't record its review."
  _                  | :coordinator | _     | _    => none
  :overrule          | _            | _     | _    => "Only a coordinator can take a topic off a return that's been started, or reopen one that's done."
  :combine           | _            | _     | _    => "Only a coordinator can combine tickets."
  _                  | :holder      | _     | _    => none
  :pick_up or :amend | _            | false | _    => none
  _                  | _            | _     | _    => "Only a coordinator, or whoever has this return, can do that."
}
