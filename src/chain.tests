// A slow model of a chain of runs. It looks back over the whole history, and has no record. For an
// agreement's terms it asks a first run on just that line, which engines.tests has a model of.
import json
import time { Date }
import ./answers { Choice }
import ./batch
import ./migration { Changeover }
import ./record { Record }
import ./runs { Output, run_batch }
import ./samples { Line, answer_line, date, march, usual_changeover }

// What an export says of an agreement, and the last day that the old engine has then covered. Those
// that need approval need it by March 29, 30 or 31.
table Version | starts_on: Str | covered: Str | fields: Str = "" {
  month_end   | "2026-12-31"   | "2027-03-30"
  sooner      | "2026-12-29"   | "2027-03-28"
  fixed_term  | "2026-12-30"   | "2027-03-29" | `"cycles":12`
  discounted  | "2026-12-31"   | "2027-03-30" | `"discounts":[{"from":"2027-01-01","percent":10}]`
  paused      | "2026-12-31"   | "2027-03-30" | `"pauses":[{"from":"2027-03-01"}]`
  not_begun   | "2027-03-31"   | "2027-03-30"
  mid_month   | "2026-12-10"   | "2027-03-09"
  mid_term    | "2026-12-10"   | "2027-03-09" | `"cycles":12`
  then_paused | "2026-12-30"   | "2027-03-29" | `"cycles":12,"pauses":[{"from":"2027-12-01"}]`
  finished    | "2026-12-31"   | "2027-02-27" | `"cycles":2`
  last_cycle  | "2026-12-31"   | "2027-03-30" | `"cycles":3`
  canceled    | "2026-12-31"   | "2027-03-30"
}

fn Version.line(self, id: Str) -> Text {
  status = if self == :canceled { "canceled" } else { "active" }
  Line { id, status, starts_on: @starts_on, fields: @fields }.text()
}

const ids = ["a", "b", "c"]

type Who = Int where 0 <= it <= 2
type Days = Int where 0 <= it <= 2
data Reply { who: Who, choice: Choice, days_ago: Days }
type Replies = List<Reply> where it.size <= 3

// What happens between two runs. The last agreement isn't in the export until it has a change.
data Step { days: Days, change: (Who, Version)?, replies: Replies, repeats_answers: Bool }

// The plan and the enrollment, or nothing if the agreement is left behind.
fn Output.terms(self) -> List<Text> {
  @lines("plans.jsonl") + @lines("enrollments.jsonl") + @lines("held.jsonl")
}

fn alone(text: Text, changeover: Changeover, is_free: Bool) -> Output {
  bridging = if is_free { :free } else { changeover.bridging }
  run_batch(Record { changeover: Changeover { ..changeover, bridging } }, [text])
}

type Fate = absent | enrolled(List<Text>, is_free: Bool) | held(List<Text>) | other

// One agreement's part in a run. Only a follow-up has a `today`.
data Past { today: Date?, fate: Fate }
data Said { id: Text, choice: Choice, day: Int }

// An approval is spoiled by any follow-up, from its date on, whose run before didn't ask for this.
fn is_spoiled(on: Date, terms: [Text], history: [Past], today: Date) -> Bool {
  List.filled_by(history.size, at => at).any(at => {
    next_run = history.get(at + 1)?.today else today
    on <= next_run and history[at].fate != :held(copy terms)
  })
}

data Expected { rows: Map<Text, List<Text>> = Map(), tally: List<Text> = [] }

fn Expected.add(edit self, name: Str, rows: [Text]) { @rows.get_or_insert(name, []).extend(rows) }

const usual_files = [
  "plans.jsonl", "enrollments.jsonl", "held.jsonl", "approvals.csv", "comparison.csv",
  "left_behind.csv",
]

// One agreement as a follow-up finds it, with its own answers.
data Case {
  changeover: Changeover,
  id: Text,
  version: Version,
  history: List<Past>,
  said: List<Said>,
  today: Date,
}

fn Case.alone(self, is_free: Bool) -> Output { alone(@version.line(@id), @changeover, is_free) }

type Verdict = approved | declined | overdue | waiting

// The latest answer that counts decides, and a decline wins a tie.
fn Case.verdict(self, terms: [Text], approve_by: Date) -> Verdict {
  counted = @said.filter(each => {
    on = march(each.day)
    each.choice == :declined or (on <= approve_by and not is_spoiled(on, terms, @history, @today))
  })

  latest = counted.filter(each => counted.all(other => other.day <= each.day))
  if latest.any(each => each.choice == :declined) { return :declined }
  if not latest.is_empty() { return :approved }
  if @today > approve_by { :overdue } else { :waiting }
}

fn Expected.add_check(edit self, id: Str, reason: Str) {
  @add("to_check.csv", ["{id},gym,ada,{reason}"])
}

// Adds what a follow-up should write for the agreement, and returns what becomes of it.
fn Expected.follow(edit self, case: Case) -> Fate {
  for past in case.history {
    :enrolled(imported, was_free) = past.fate else continue
    @add_moved(case, imported, was_free)
    return :other
  }

  usual = case.alone(false)
  (output, is_free) = @settle(case, usual)
  for name in usual_files { @add(name, output.lines(name)) }
  fate = output.fate(is_free)
  if case.history.last()?.fate is some(:held(shown)) {
    @add_changes_since_held(case, shown, usual.terms(), fate)
  }

  fate
}

fn Expected.add_moved(edit self, case: Case, imported: [Text], was_free: Bool) {
  @tally.push("moved before")
  if case.version == :canceled {
    @add_check(case.id, "canceled")
  } else if case.alone(was_free).terms() != imported {
    @add_check(case.id, "changed")
  }
}

// What the answers make of a first run's output, and whether they make the bridge free.
fn Expected.settle(edit self, case: Case, take usual: Output) -> (Output, Bool) {
  [asked] = usual.rows("approvals.csv") else return (usual, false)
  terms = usual.terms()
  verdict = case.verdict(terms, date(asked[3]))
  @tally.push(verdict.name)
  match verdict {
    :approved => (usual.as_approved(), false)
    :declined | :overdue => {
      price = json.parse(terms[1]).at("bridge").at("price_kobo").int()
      waived = if case.version is :fixed_term | :then_paused { 0 } else { price }
      @add("waived.csv", ["{case.id},gym,ada,{verdict.name},{waived}"])
      (case.alone(true), true)
    }
    :waiting => {
      if case.history.last()?.fate != :held(terms) { @add_check(case.id, "ask") }
      (usual, false)
    }
  }
}

// The same output, with its held agreement enrolled.
fn Output.as_approved(take self) -> Output {
  @files["enrollments.jsonl"] = replace(edit @files["held.jsonl"], "")
  @files["approvals.csv"] = "header"
  @files["comparison.csv"] = @files["comparison.csv"].replace("held", "enrolled")
  self
}

// The run before held it with the terms that were shown, and a first run would now give it these.
fn Expected.add_changes_since_held(
  edit self,
  case: Case,
  shown: [Text],
  terms: [Text],
  fate: Fate,
) {
  if fate is :enrolled(_, _) and shown != terms { @add_check(case.id, "new_terms") }
  first_day = date(json.parse(shown[1]).at("bridge").at("from").text())
  if case.version == :canceled and case.today >= first_day { @add_check(case.id, "unbilled") }
}

fn Output.fate(self, is_free: Bool) -> Fate {
  if not @lines("enrollments.jsonl").is_empty() { return :enrolled(@terms(), is_free) }
  if @lines("held.jsonl").is_empty() { :other } else { :held(@terms()) }
}

fn check_output(output: Output, take expected: Expected, edit listed: List<Text>) {
  earlier_plans = listed.size
  for plan in expected.rows.get_or_insert("plans.jsonl", []) { _ = listed.push_unique(plan) }
  expected.rows["plans.jsonl"] = listed[earlier_plans..]
  for name, _ in output.files {
    expect output.lines(name) == expected.rows.get_or_insert(name, [])
  }

  expect output.counts()
    == ["enrollments.jsonl", "held.jsonl", "left_behind.csv", "plans.jsonl"].map(
      name => expected.rows[name].size
    )
      + ["approved", "declined", "overdue", "moved before"].map(
        word => expected.tally.count(each => each == word)
      )
      + [expected.rows["to_check.csv"].size]
}

fn export_of(versions: [Version]) -> List<Text> {
  List.filled_by(versions.size, at => versions[at].line(ids[at]))
}

// It can't come back once it's canceled, or be covered through another day while it's held.
fn is_refused(before: Version, fate: Fate, version: Version) -> Bool {
  version != :canceled
    and (before == :canceled or (fate is :held(_) and version.covered != before.covered))
}

fn check_chain(first: [Version; 2], steps: [Step], open_plans: Bool) {
  changeover = Changeover { ..usual_changeover(), open_plans }
  var versions = copy first[..], said = List<Said>(), day = 26
  var latest = run_batch(Record { changeover }, export_of(versions))
  var listed = latest.lines("plans.jsonl")
  var histories: List<List<Past>> = export_of(versions)
    .map(text => [Past { today: none, fate: alone(text, changeover, false).fate(false) }])
  histories.push([Past { today: none, fate: :absent }])

  for step in steps {
    day += step.days
    earlier = Record.decode(latest.record) else panic("the record is whole")
    start = earlier.follow(changeover, march(day))
    if step.change is some((who, version)) {
      var changed = copy versions
      if who < changed.size { changed[who] = version } else { changed.push(version) }
      if histories[who].last() is some(past)
          and versions.get(who) is some(before)
          and is_refused(before, past.fate, version) {
        expect run_batch(start, export_of(changed)) fails batch.InvalidExport { .. }
      } else {
        versions = changed
      }
    }

    if not step.repeats_answers { said.clear() }
    for reply in step.replies {
      id = ids[reply.who % versions.size]
      said.push(Said { id, choice: reply.choice, day: day - reply.days_ago })
    }

    var expected = Expected {}
    for who, edit history in histories {
      fate = if versions.get(who) is some(version) {
        id = ids[who]
        own = said.filter(each => each.id == id)
        expected.follow(Case { changeover, id, version, history, said: own, today: march(day) })
      } else {
        :absent
      }

      history.push(Past { today: march(day), fate })
    }

    given = said.map(each => answer_line(each.id, each.choice.name, each.day))
    latest = run_batch(start, export_of(versions), given)
    check_output(latest, expected, edit listed)
  }
}

test "generated chains agree with the model" (first: [Version; 2], steps: [Step; 5]) {
  check_chain(first, steps, each(false, true))
}

test "every change of terms agrees with the model, with an approval before or after it" {
  approval = Reply { who: 0, choice: :approved, days_ago: each(0, 1) }
  quiet = Step { days: 2, change: none, replies: [], repeats_answers: true }
  check_chain(
    [each(Version.all), :month_end],
    [
      Step { ..quiet, change: (0, each(Version.all)), replies: [approval] },
      Step { ..quiet, days: 1, replies: [approval] },
      Step { ..quiet, change: (0, :canceled), days: 2 },
      quiet,
    ],
    each(false, true),
  )
}

// The run after this one, on the same line or another. It's late enough to enroll whoever is held.
fn Output.then(self, text: Text) -> Output {
  earlier = Record.decode(@record) else panic("the record is whole")
  run_batch(earlier.follow(usual_changeover(), march(32)), [text])
}

test "once it's moved, billed_through can be the day that was covered, or the one that would be" {
  first = each(Version.month_end, :fixed_term, :paused, :mid_month)
  version = each(Version.all)
  moved = alone(first.line("a"), usual_changeover(), false).then(first.line("a"))
  undated = moved.then(version.line("a"))
  for day in 0..40 {
    last = "{march(day - 1)}"
    dated = "{version.line("a").trim_suffix("}")},\"billed_through\":\"{last}\"}"
    if version == :canceled or last == first.covered or last == version.covered {
      expect moved.then(dated) == undated
    } else {
      expect moved.then(dated) fails batch.InvalidExport { .. }
    }
  }
}
