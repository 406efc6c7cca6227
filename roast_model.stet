// Learns from a roastery's logs which roasts pass the cupping panel.

pub module

part records, settings, roasts, blame, cells, logs, advice

import type_parts { Each }
import ./coverage { Coverage, coverage_of }
import ./encoding
import ./predictions { prediction_from }
import ./refusals
import ./regression { Example }
import ./scoring { Scorer }
import ./strays { strays_in }

pub type Refusal = refusals.Refusal
pub type Reason = refusals.Reason
pub type Bounds = encoding.Bounds
pub type Prediction = predictions.Prediction
pub type Push = predictions.Push
pub type Outside = coverage.Outside
pub type Stray = strays.Stray

// A logged batch: how it was roasted, and whether the cupping panel passed it.
pub data Batch<R> { roast: R, passed: Bool }

// To a straight model, more of a number is always better or always worse. A curved one can also
// find a sweet spot, with failures on both sides.
pub type Shape = straight | curved

// What was learned from batches of R. `logged` has each field's value in each batch, in its own
// type, since a tip has to give one back exactly.
pub type Model<R: record of Setting> {
  scorer: Scorer,
  coverages: List<Coverage>,
  strays: List<Stray>,
  logged: Each<R, List>,
}

// Logs can only show what makes a roast fail if they have both outcomes.
pub type CannotTrain = no_batches | none_passed | none_failed

CannotTrain is Shown {
  fn text(self) -> Text {
    match self {
      :no_batches => "there are no batches to learn from"
      :none_passed => "no batch passed, so there's nothing to compare the failures with"
      :none_failed => "no batch failed, so there's no failure to learn from"
    }
  }
}

// Fits a logistic regression to the batches. The same batches always give the same model.
pub fn train<R: record of Setting>(batches: [Batch<R>], shape: Shape = :straight) -> Model<R>
    fails CannotTrain {
  claim succeeds == (batches.any(batch => batch.passed) and batches.any(batch => not batch.passed))

  // Every batch is encoded, and reaches the fit with its own outcome.
  claim if succeeds { regression.fit.calls.size == 1 }
  claim before Scorer.learn(_, examples, _) {
    examples.size == batches.size and every at, batch in batches {
      encoding.encodes_row(examples[at].columns, fields_of<R>, values_of(batch.roast))
    }
  }

  claim before regression.fit(examples, _) {
    examples.size == batches.size
      and every at, batch in batches { examples[at].passed == batch.passed }
  }

  // What tips and warnings go by is just what was logged.
  claim if succeeds { result.keeps(batches) }

  if batches.is_empty() { fail :no_batches }
  if not batches.any(batch => batch.passed) { fail :none_passed }
  if batches.all(batch => batch.passed) { fail :none_failed }

  logged = Each<R, List> { for part<F> => batches.map(batch => batch.roast[part]) }
  var coverages = List<Coverage>(), curved = List<Size>()
  for part<F> in R {
    values = logged[part].map(setting => setting.value())
    covered = coverage_of(fields_of<R>[part.index], values)
    if shape == :curved and covered.has_middle(values) { curved.push(part.index) }
    coverages.push(covered)
  }

  examples = batches.map(batch => Example { columns: encode(batch.roast), passed: batch.passed })
  scorer = Scorer.learn(fields_of<R>, examples, curved)
  Model { scorer, coverages, strays: strays_in(fields_of<R>, coverages), logged }
}

spec fn Model.keeps<R: record of Setting>(self, batches: [Batch<R>]) -> Bool {
  for part<F> in R {
    if not identical(@logged[part], batches.map(batch => batch.roast[part])) { return false }
    values = batches.map(batch => batch.roast[part].value())
    if not (@coverages.get(part.index) is some(covered) and covered.describes(values)) {
      return false
    }
  }

  true
}

// Returns the chance that a planned roast passes, how far each field pushed it, which fields are
// outside the logs, and the logs' strays.
pub fn Model.predict<R: record of Setting>(self, plan: R) -> Prediction {
  claim 0.0 < result.chance < 1.0
  claim result.adds_up()
  claim result.pushes.size == fields_of<R>.size
  claim every at, push in result.pushes {
    push.field == fields_of<R>[at].name and push.log_odds.is_finite()
  }

  // It's the plan that's scored, by this model, and each field's push comes from its own columns.
  spec columns = encoding.encode(fields_of<R>, values_of(plan))
  claim result.baseline == @scorer.baseline
  claim every at, push in result.pushes { push.log_odds == @scorer.push_for(at, columns[at]) }

  // Each warning comes from what was logged of that field.
  claim every at, push in result.pushes {
    identical(push.outside, @coverages[at].outside(values_of(plan)[at]))
  }

  // Every plan is told of all the strays that training found.
  claim identical(result.strays, @strays)

  values = values_of(plan)
  var pushes = @scorer.pushes(fields_of<R>, encoding.encode(fields_of<R>, values))
  for at, edit push in pushes { push.outside = @coverages[at].outside(values[at]) }
  prediction_from(@scorer.baseline, pushes, @strays)
}

// Makes a roast from pairs of a field's name and its value as text, such as a form or a sensor
// gives. It refuses the first field that's missing, unreadable or out of bounds. Other names are
// ignored.
pub fn read_roast<R: Owned + record of Setting>(cells: [(Text, Text)]) -> R fails Refusal {
  // Every field was given once. Each number is the one that was given, and is within its bounds.
  claim if succeeds {
    every at, field in fields_of<R> {
      times_given(cells, field.name) == 1
        and if field.kind is :number(_) {
          values_of(result)[at] is :number(number)
            and number_given<R>(cells, at) == number
            and is_within(number, field)
        }
    }
  }

  // A number that's out of bounds is refused by its field's name, unless an earlier field is.
  claim every at, field in fields_of<R> {
    if number_given<R>(cells, at) is some(number) and not is_within(number, field) {
      fails Refusal(refusal) and fields_of<R>[..=at].any(each => each.name == refusal.field)
    }
  }

  // One that's given once and is within its bounds is only ever blamed for breaking a rule.
  claim every at, field in fields_of<R> {
    if times_given(cells, field.name) == 1 and is_within(number_given<R>(cells, at), field) {
      if fails Refusal(refusal) and refusal.field == field.name {
        refusal.reason is :breaks_rule(_)
      }
    }
  }

  record_from<R>(at => text_for(fields_of<R>[at].name, cells))
}

// Returns the roast as a model sees it. Each number is scaled from 0 at its lower bound to 1 at its
// upper bound. Each choice has a column for each option, with a 1 in the chosen one.
pub fn encode<R: record of Setting>(roast: R) -> List<F64> {
  claim encoding.encodes_row(result, fields_of<R>, values_of(roast))
  claim every column in result { 0.0 <= column <= 1.0 }

  encoding.encode_row(fields_of<R>, values_of(roast))
}

// Names the columns that `encode` returns, as in "charge_temperature" and "origin=kenya".
pub fn column_names<R: record of Setting>() -> List<Text> {
  fields_of<R>.flat_map(field => field.column_names())
}
