// The clinic as a coordinator would run it on paper, written from SPEC.md and NOTES.md. day.tests
// compares the server with this, so it borrows the server's words but calls none of its code.
import ../share/duty { Duty }
import ../share/phase { Phase }
import ./permissions { Step }

pub const all_topics: List<Text> = ["Wages", "Pension", "Business", "Military"]

// Times are in seconds since the clinic opened, and 0 is never.
pub data Person {
  name: Text,
  training: List<Text>,
  is_coordinator: Bool = false,
  is_admin: Bool = false,
  is_disabled: Bool = false,
  duty: Duty = :working,
  rested_since: Int = 0,
  leaves: Int? = none,
}

pub data Job {
  ticket: Int,
  topics: List<Text>,
  arrived: Int,
  phase: Phase = :waiting,
  holder: Text? = none,
  helpers: List<Text> = [],
  closed: Int = 0,
  ended_up_in: Int? = none,  // which of the jobs has its work now, once it's been combined
  given: Int = 0,
  times_given_short: Int = 0,
}

pub data Notepad {
  people: List<Person>,
  jobs: List<Job> = [],
  retired: List<Text> = [],
  now: Int = 0,
  to_prepare: Int = 50 * 60,
  to_review: Int = 15 * 60,
}

pub fn Person.is_here(self) -> Bool { @duty is :working | :on_break }
fn Person.knows(self, job: Job) -> Bool { job.topics.all(topic => @training.has(topic)) }

fn Person.is_gone_before(self, time: Int) -> Bool { @leaves is some(leaves) and leaves < time }

fn Person.could_review(self, job: Job) -> Bool {
  @is_here() and @knows(job) and not job.helpers.has(@name)
}

fn Person.may(self, step: Step, job: Job) -> Bool {
  is_in_charge = @is_coordinator or job.holder == @name
  match step {
    :pick_up | :amend => is_in_charge or job.holder is none
    :hand_over | :move_on => is_in_charge
    :judge => is_in_charge and not job.helpers.has(@name)
    :overrule | :combine => @is_coordinator
  }
}

fn Person.may_disable(self, other: Person) -> Bool {
  other.name != @name and (@is_admin or not other.is_coordinator)
}

pub fn Job.is_open(self) -> Bool { @phase is not :done | :withdrawn | :combined }
fn Job.is_for_review(self) -> Bool { @phase is :prepared | :reviewing }

// ## Reading it

pub fn Notepad.place(self, name: Str) -> Int {
  @people.find_where(it => it.name == name) else panic("not on the roster")
}

pub fn Notepad.person(self, name: Str) -> Person { @people[@place(name)] }

fn Notepad.queue(self) -> List<Job> { @jobs.filter(it => it.is_open()).sorted_by(it => it.arrived) }

// Which of the jobs was the last to be closed with this number.
pub fn Notepad.last_closed(self, ticket: Int) -> Int? {
  List
    .filled_by(@jobs.size, i => i)
    .filter(i => @jobs[i].ticket == ticket and not @jobs[i].is_open())
    .max_by(i => @jobs[i].closed)
}

// Which of the jobs a client with this number would be coming back to.
pub fn Notepad.left_behind(self, ticket: Int) -> Int? {
  last = try @last_closed(ticket)
  @jobs[last].ended_up_in else last
}

pub fn Notepad.has_to_ask_about(self, ticket: Int) -> Bool {
  job = @jobs[@left_behind(ticket) else return false]
  job.phase is :withdrawn and not job.helpers.is_empty() and @now < job.closed + 12 * 3600
}

fn Notepad.fits(self, person: Person, job: Job) -> Bool {
  if job.is_for_review() { return person.could_review(job) }
  person.is_here()
    and person.knows(job)
    and @people.any(other => other.name != person.name and other.could_review(job))
}

fn Notepad.length(self, job: Job) -> Int {
  if job.is_for_review() { @to_review } else { @to_prepare }
}

// Who would leave too soon if they took it. They have time if that's nobody.
pub fn Notepad.too_soon(self, name: Str, job: Job) -> List<Text> {
  reviewers = @people.filter(it => it.name != name and it.could_review(job))
  var early = List<Text>()
  if not job.is_for_review()
      and reviewers.all(it => it.is_gone_before(@now + @to_prepare + @to_review)) {
    early = reviewers.map(it => copy it.name)
  }

  if @person(name).is_gone_before(@now + @length(job)) { early.push(name) }
  early.sorted()
}

pub fn Notepad.breadth(self, person: Person) -> Int {
  person.training.count(topic => not @retired.has(topic))
}

// Those who may take it now, even if only by confirming, with the best first. Each sort keeps the
// last one's order among equals.
pub fn Notepad.takers(self, job: Job) -> List<Text> {
  @people
    .filter(it => @fits(it, job) and it.duty is :working)
    .filter(it => @jobs.all(other => other.holder != it.name))
    .sorted_by(it => it.rested_since)
    .sorted_by(it => not job.helpers.has(it.name))
    .sorted_by(it => @breadth(it))
    .sorted_by(it => not @too_soon(it.name, job).is_empty())
    .map(it => copy it.name)
}

// What a card says, with names in place of ids.
pub data Line {
  ticket: Int,
  phase: Phase,
  topics: List<Text>,
  holder: Text?,
  helpers: List<Text>,
  must_change_hands: Bool,
  untrained: List<Text>,
  next: Text?,
  waits_for: List<Text>,
  reviewers: List<Text>,
  is_stuck: Bool,
  too_soon: List<Text>,
  is_cut_off: Bool,
  lost_reviewers: List<Text>,
  may: List<Step>,
}

pub fn Notepad.board(self, viewer: Str) -> List<Line> {
  var lines = List<Line>()
  for job in @queue() {
    untrained =
      job.topics.filter(it => job.holder is some(name) and not @person(name).training.has(it))
    is_wanting = job.holder is none or not untrained.is_empty()
    able = @names(it => @fits(it, job))
    in_time = able.filter(name => @too_soon(name, job).is_empty())
    next = @takers(job).first_where(name => {
      is_wanting and in_time.has(name) and lines.all(line => line.next != name)
    })

    end = max(job.given + @length(job), @now)
    needed_until = if job.phase is :preparing and untrained.is_empty() {
      end + @to_review
    } else if next is none or job.is_for_review() {
      0
    } else {
      @now + @to_prepare + @to_review
    }

    reviewers = @names(it => it.could_review(job))
    loses_reviewers = job.phase is :preparing
      and reviewers.all(name => @person(name).is_gone_before(end + @to_review))
    lines.push(Line {
      ticket: job.ticket,
      phase: job.phase,
      topics: job.topics,
      holder: job.holder,
      helpers: job.helpers,
      must_change_hands: not untrained.is_empty(),
      untrained,
      next,
      waits_for: if is_wanting and next is none { in_time } else { [] },
      reviewers: reviewers.filter(
        name => next != name and not @person(name).is_gone_before(needed_until)
      ),
      is_stuck: able.is_empty(),
      too_soon: @names(it => {
        is_wanting and in_time.is_empty() and able.any(name => @too_soon(name, job).has(it.name))
      }),
      is_cut_off: job.holder is some(name) and @person(name).is_gone_before(end),
      lost_reviewers: if loses_reviewers { reviewers } else { [] },
      may: Step.all.filter(step => @person(viewer).may(step, job)),
    })
  }

  lines
}

fn Notepad.names(self, is_wanted: fn(Person) -> Bool) -> List<Text> {
  @people.filter(is_wanted).map(it => copy it.name).sorted()
}

// ## Writing in it

pub type Move =
  | give(to: Text)
  | give_anyway(to: Text)
  | finish
  | approve
  | send_back
  | put_back
  | withdraw
  | reopen(ticket: Int)
  | amend(ticket: Int, topics: List<Text>)

pub type Action =
  | check_in(ticket: Int, topics: List<Text>)
  | check_in_again(ticket: Int, topics: List<Text>, is_same_client: Bool)
  | work_on(job: Int, move: Move)
  | combine(kept: Int, other: Int)
  | set_duty(name: Text, duty: Duty)
  | set_break(name: Text, is_on_break: Bool)
  | disable(name: Text)
  | enable(name: Text)
  | train(name: Text, topics: List<Text>)
  | set_retired(topic: Text, is_retired: Bool)
  | end_day
  | set_leaving(name: Text, leaves: Int?)
  | set_lengths(preparing: Int, reviewing: Int)  // in minutes
  | pass_minutes(Int)

pub type Refusal = signed_out | forbidden | invalid | short_of_time

fn allowed_if(condition: Bool) {
  if not condition { fail Refusal.forbidden }
}

fn valid_if(condition: Bool) {
  if not condition { fail Refusal.invalid }
}

// If this fails, it has changed nothing.
pub fn Notepad.apply(edit self, actor: Person, action: Action) {
  if actor.is_disabled and action is not :pass_minutes(_) { fail Refusal.signed_out }
  is_for_anyone = action is :check_in(_, _)
    | :check_in_again(_, _, _)
    | :work_on(_, _)
    | :set_break(_, _)
    | :pass_minutes(_)
  allowed_if(is_for_anyone or actor.is_coordinator)

  match action {
    :check_in(ticket, topics) => {
      valid_if(@is_unused(ticket) and @may_tick(topics, []) and not @has_to_ask_about(ticket))
      @jobs.push(Job { ticket, topics, arrived: @now })
    }
    :check_in_again(ticket, topics, false) => {
      valid_if(@is_unused(ticket) and @may_tick(topics, []))
      @jobs.push(Job { ticket, topics, arrived: @now })
    }
    :check_in_again(ticket, ticked, true) => {
      index = @left_behind(ticket) else panic("the desk wasn't asked")
      var job = copy @jobs[index]
      topics = all_topics.filter(it => job.topics.has(it) or ticked.has(it))
      number = if @is_unused(job.ticket) { job.ticket } else { ticket }
      @work_on(edit job, actor, :reopen(number))
      @work_on(edit job, actor, :amend(number, topics))
      @write(index, job)
    }
    :work_on(index, move) => {
      var job = copy @jobs[index]
      @work_on(edit job, actor, move)
      if move is :approve | :withdraw { job = Job { ..job, closed: @now } }
      @write(index, job)
    }
    :combine(kept, other) => @combine(actor, kept, other)
    :set_duty(name, duty) => {
      if duty is :former { @disable(actor, name) }
      @set_duty(name, duty)
    }
    :set_break(name, is_on_break) => {
      allowed_if(actor.is_coordinator or actor.name == name)
      valid_if(@person(name).is_here())
      @set_duty(name, if is_on_break { :on_break } else { :working })
    }
    :disable(name) => @disable(actor, name)
    :enable(name) => {
      valid_if(@person(name).duty is not :former)
      allowed_if(actor.may_disable(@person(name)))
      @people[@place(name)].is_disabled = false
    }
    :train(name, topics) => @people[@place(name)].training = topics
    :set_retired(topic, is_retired) => {
      valid_if(not is_retired or @queue().all(job => not job.topics.has(topic)))
      @retired.retain(it => it != topic)
      if is_retired { @retired.push(topic) }
    }
    :end_day => for name in @names(it => it.is_here()) { @set_duty(name, :off) }
    :set_leaving(name, leaves) => {
      valid_if(@person(name).is_here() and 0 <= (leaves else @now) - @now <= 12 * 3600)
      @people[@place(name)].leaves = leaves
    }
    :set_lengths(preparing, reviewing) => {
      @to_prepare = preparing * 60
      @to_review = reviewing * 60
    }
    :pass_minutes(minutes) => @now += minutes * 60
  }
}

fn Notepad.work_on(self, edit job: Job, actor: Person, move: Move) {
  is_in_good_hands = job.holder is some(name) and @person(name).knows(job)
  match move {
    :give(to) | :give_anyway(to) => {
      allowed_if(actor.may(if to == actor.name { :pick_up } else { :hand_over }, job))
      valid_if(job.is_open() and @takers(job).has(to))
      if not @too_soon(to, job).is_empty() {
        if move is :give(_) { fail Refusal.short_of_time }
        job.times_given_short += 1
      }

      job.hand_to(to, @now)
    }
    :finish => {
      allowed_if(actor.may(:move_on, job))
      valid_if(job.phase is :preparing and is_in_good_hands)
      job.set_down(:prepared)
    }
    :approve => {
      allowed_if(actor.may(:judge, job))
      valid_if(job.phase is :reviewing and is_in_good_hands)
      job.set_down(:done)
    }
    :send_back => {
      allowed_if(actor.may(:judge, job))
      valid_if(job.phase is :reviewing)
      @send_back(edit job)
    }
    :put_back => {
      allowed_if(actor.may(:move_on, job))
      job.put_back()
    }
    :withdraw => {
      allowed_if(actor.may(:amend, job))
      valid_if(job.is_open())
      job.set_down(:withdrawn)
    }
    :reopen(ticket) => {
      allowed_if(actor.may(if job.phase is :done { :overrule } else { :amend }, job))
      valid_if(job.phase is :done | :withdrawn and @is_unused(ticket))
      job = Job { ..job, ticket, phase: :waiting, arrived: @now }
    }
    :amend(ticket, topics) => {
      allowed_if(actor.may(:amend, job))
      valid_if(job.is_open() and @may_tick(topics, job.topics))
      valid_if(ticket == job.ticket or @is_unused(ticket))
      allowed_if(
        actor.is_coordinator or job.helpers.is_empty() or job.topics.all(it => topics.has(it))
      )
      needs_more_work = job.is_for_review() and topics.any(it => not job.topics.has(it))
      job = Job { ..job, ticket, topics }
      if needs_more_work { @send_back(edit job) }
    }
  }
}

fn Notepad.combine(edit self, actor: Person, kept: Int, other: Int) {
  var job = copy @jobs[kept]
  spouse = copy @jobs[other]
  valid_if(kept != other and job.is_open() and spouse.is_open())
  topics = all_topics.filter(it => job.topics.has(it) or spouse.topics.has(it))
  allowed_if(not (job.is_for_review() and job.helpers.has(actor.name) and topics == job.topics))

  @write(other, Job { ..spouse, phase: :combined, holder: none, closed: @now })
  for index in 0..@jobs.size {
    if index == other or @jobs[index].ended_up_in == other { @jobs[index].ended_up_in = kept }
  }

  job.topics = topics
  job.arrived = min(job.arrived, spouse.arrived)
  job.helpers = spouse.helpers.filter(it => not job.helpers.has(it)) + job.helpers
  if job.is_for_review() { @send_back(edit job) }
  @write(kept, job)
}

fn Notepad.is_unused(self, ticket: Int) -> Bool { @queue().all(job => job.ticket != ticket) }

fn Notepad.may_tick(self, topics: [Text], already: [Text]) -> Bool {
  not topics.is_empty() and topics.all(it => already.has(it) or not @retired.has(it))
}

fn Notepad.write(edit self, index: Int, job: Job) {
  if @jobs[index].holder is some(name) and job.holder != name {
    @people[@place(name)].rested_since = @now
  }

  @jobs[index] = job
}

fn Notepad.disable(edit self, actor: Person, name: Str) {
  allowed_if(actor.may_disable(@person(name)))
  @people[@place(name)].is_disabled = true
  if @person(name).is_here() { @set_duty(name, :off) }
}

fn Notepad.set_duty(edit self, name: Str, duty: Duty) {
  @people[@place(name)].duty = duty
  if duty is :off | :former { @people[@place(name)].leaves = none }
  if duty is :off | :former and @jobs.find_where(it => it.holder == name) is some(index) {
    var job = copy @jobs[index]
    job.put_back()
    @write(index, job)
  }
}

fn Notepad.send_back(self, edit job: Job) {
  job.set_down(:waiting)
  last = job.helpers.last() else return
  is_due = @person(last).leaves is some(leaves) and leaves <= @now
  if @takers(job).has(last) and not is_due { job.hand_to(last, @now) }
}

fn Job.hand_to(edit self, name: Text, now: Int) {
  @holder = name
  @given = now
  if @is_for_review() {
    @phase = :reviewing
  } else {
    @phase = :preparing
    @helpers = @helpers.filter(it => it != name) + [name]
  }
}

fn Job.put_back(edit self) {
  if @holder is not none {
    @set_down(if @is_for_review() { :prepared } else { :waiting })
  }
}

fn Job.set_down(edit self, phase: Phase) {
  @phase = phase
  @holder = none
}
