// What one run leaves for the next: its options, every plan so far, and where each agreement
// stands.
import bytes { Bytes }
import sha256
import time { Date }
import ./agreement { Agreement }
import ./billing_days { BillingDays }
import ./enrollment { Enrollment }
import ./migration { Changeover, Outcome }
import ./plan { Plan }
import ./translation { Bridging }

pub const file_name = "record.bin"

pub data Record {
  changeover: Changeover,
  today: Date? = none,                // Only a follow-up has one.
  plans: Map<Text, Plan> = Map(),     // by id, in the order that they were listed
  entries: Map<Text, Entry> = Map(),  // by the agreement's id, as it's read
}

Record is Bytes { is_saved = true }

pub data Entry { id: Text, is_canceled: Bool, standing: Standing }

// An enrollment has its plan's id, so it stands for the plan too.
pub type Standing =
  | enrolled(Enrollment, Bridging)
  | held(Enrollment, void_through: Date?)  // Approvals up to that date were for other terms.
  | left_behind

pub fn Entry.new(agreement: Agreement, take standing: Standing) -> Entry {
  claim result.standing == old standing and result.is_canceled == (agreement.status == :canceled)

  Entry { id: agreement.id, is_canceled: agreement.status == :canceled, standing }
}

pub fn Standing.of(outcome: Outcome, bridging: Bridging, void_through: Date?) -> Standing {
  match outcome {
    :enrolled(move) => :enrolled(move.enrollment, bridging)
    :held(move, _) => :held(move.enrollment, void_through)
    :left_behind(_) => :left_behind
  }
}

pub spec fn Standing.tells_of(self, outcome: Outcome) -> Bool {
  match outcome {
    :enrolled(move) => self is :enrolled(terms, _) and terms == move.enrollment
    :held(move, _) => self is :held(terms, _) and terms == move.enrollment
    :left_behind(_) => self is :left_behind
  }
}

pub spec fn Record.has_enrolled(self, id: Str) -> Bool {
  @entries.get(id) is some(entry) and entry.standing is :enrolled(_, _)
}

// No plan or agreement is forgotten, and no agreement stops being enrolled or canceled.
pub spec fn Record.keeps(self, earlier: Record) -> Bool {
  (every id, plan in earlier.plans { @plans.get(id) == plan })
    and every id, entry in earlier.entries {
      @entries.get(id) is some(now)
        and (if entry.standing is :enrolled(_, _) { now.standing == entry.standing })
        and if entry.is_canceled { now.is_canceled }
    }
}

// Two different plans have this id.
pub data PlanIdClash { id: Text }

pub PlanIdClash is Shown {
  fn text(self) -> Text { "its plan has the id {@id}, and so does a different plan" }
}

// Records where an agreement now stands, and its plan. `id` is its id as it's read, and it has no
// outcome if it was moved before.
pub fn Record.add(edit self, id: Str, take entry: Entry, outcome: read Outcome?) {
  claim fails == (old self).clashes_with(outcome)

  // The record changes for this agreement alone.
  claim @changeover == old @changeover and @today == old @today
  claim if succeeds { @entries.get(id) == old entry }
  claim every other: Text {
    if fails or other != id { @entries.get(other) == (old @entries).get(other) }
  }

  // An enrollment's id leads to its own plan, whatever is added later.
  claim if succeeds { @has_plan_of(outcome) }
  claim every plan_id, plan in old @plans { @plans.get(plan_id) == plan }

  // An id is a short hash, so it's very unlikely that two plans have the same one, but not
  // impossible.
  if outcome is some(:enrolled(move) | :held(move, _)) {
    plan_id = move.enrollment.plan
    if @plans.get_or_insert_by(plan_id, () => move.plan) != move.plan {
      fail PlanIdClash { id: plan_id }
    }
  }

  @entries[id] = entry
}

pub spec fn Record.has_plan_of(self, outcome: read Outcome?) -> Bool {
  if outcome is some(known) and known.move() is some(move) {
    @plans.get(move.enrollment.plan) == move.plan
  }
}

// A different plan already has the id of the outcome's plan.
pub spec fn Record.clashes_with(self, outcome: read Outcome?) -> Bool {
  outcome is some(known)
    and known.move() is some(move)
    and @plans.get(move.enrollment.plan) is some(other)
    and other != move.plan
}

pub fn Record.is_follow_up(self) -> Bool { @today is not none }

pub fn Record.was_canceled(self, id: Str) -> Bool {
  @entries.get(id) is some(entry) and entry.is_canceled
}

// An option that doesn't fit the run before, with the value that it had then.
pub type Mismatch =
  | cutover(Date)
  | billing_days(BillingDays)
  | bridge(Bridging)
  | open_plans(Bool)
  | today(Date)

pub data WrongOptions { mismatches: List<Mismatch> }

// The record that a follow-up of this run starts with.
pub fn Record.follow(take self, changeover: Changeover, today: Date) -> Record {
  claim succeeds
    == (changeover.cutover == old @changeover.cutover
      and changeover.bridging == old @changeover.bridging
      and changeover.open_plans == old @changeover.open_plans
      and Set.of(changeover.billing_days.days) == Set.of(old @changeover.billing_days.days)
      and if old @today is some(day) { day <= today })
  claim if succeeds { identical(result, Record { ..old self, today }) }

  earlier = @changeover
  var mismatches = List<Mismatch>()
  if changeover.cutover != earlier.cutover { mismatches.push(:cutover(earlier.cutover)) }
  if Set.of(changeover.billing_days.days) != Set.of(earlier.billing_days.days) {
    mismatches.push(:billing_days(earlier.billing_days))
  }

  if changeover.bridging != earlier.bridging { mismatches.push(:bridge(earlier.bridging)) }
  if changeover.open_plans != earlier.open_plans {
    mismatches.push(:open_plans(earlier.open_plans))
  }

  if @today is some(day) and today < day { mismatches.push(:today(day)) }
  if not mismatches.is_empty() { fail WrongOptions { mismatches } }
  @today = today
  self
}

const checksum_size = 32

// One wrong byte could enroll somebody twice, so the file ends with a checksum.
pub fn Record.encode(self) -> List<u8> {
  claim Record.decode(result) == self

  var contents = bytes.encode(self)
  contents.extend(sha256.sha256(contents))
  contents
}

// This is none if the file is damaged.
pub fn Record.decode(contents: [u8]) -> Record? {
  end = try Size.of(contents.size - checksum_size)
  if sha256.sha256(contents[..end]) != contents[end..] { return none }
  bytes.try_decode<Record>(contents[..end])
}
