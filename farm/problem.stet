// Why a call was refused. A broken `where` or `require` would abort a C caller, so the exports take
// plain numbers, test them against the ranges here, and fail with a Problem.

// Each number that a caller gives, and its range. The ranges are far wider than any real farm
// needs. They keep out NaN, values in the wrong unit, and anything that could overflow.
pub table Field  | low: F64 | high: F64 {
  rotor_diameter | 1.0      | 1000.0
  hub_height     | 1.0      | 1000.0
  curve_speed    | 0.0      | 150.0
  curve_power    | 0.0      | 1e9
  curve_thrust   | 0.0      | 2.0
}

pub fn Field.allows(self, value: F64) -> Bool { @low <= value <= @high }

// A number that's out of range, and the position of the model or site that has it.
pub data BadField { index: Size, field: Field }

pub type Problem =
  | bad_model(BadField)
  | bad_curve(Size)  // This model's curve has under two points, or its speeds don't rise.

pub Problem is Shown {
  fn text(self) -> Text {
    match self {
      :bad_model(bad) => "model {bad.index}: {bad.field.rule()}"
      :bad_curve(model) => "model {model}: the curve needs two or more points, with rising speeds"
    }
  }
}

fn Field.rule(self) -> Text { "{@name} must be from {@low} to {@high}" }
