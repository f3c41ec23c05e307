// Why a call was refused. A broken `where` or `require` would abort a C caller, so the exports take
// plain numbers, test them against the ranges here, and fail with a Problem.

// Each number that a caller gives, and its range. Most ranges are far wider than any real farm
// needs. They keep out NaN, many values in the wrong unit, and anything that could overflow.
pub table Field  | low: F64 | high: F64 {
  step_seconds   | 1.0      | 60.0
  wake_seconds   | 1.0      | 14400.0
  drift_ratio    | 0.1      | 1.0
  rotor_diameter | 1.0      | 1000.0
  hub_height     | 1.0      | 1000.0
  yaw_rate       | 0.001    | 180.0
  yaw_exponent   | 0.0      | 10.0
  stop_speed     | 0.0      | 150.0
  restart_speed  | 0.0      | 150.0
  calm_seconds   | 0.0      | 1e9
  curve_speed    | 0.0      | 150.0
  curve_power    | 0.0      | 1e9
  curve_thrust   | 0.0      | 2.0
  east           | -1e8     | 1e8
  north          | -1e8     | 1e8
  heading        | -360.0   | 360.0
  offset         | -90.0    | 90.0
  wind_speed     | 0.0      | 150.0
  wind_direction | -360.0   | 360.0
  turbulence     | 0.0      | 1.0
  power_limit    | 0.0      | 1e9
}

pub fn Field.allows(self, value: F64) -> Bool { @low <= value <= @high }

// A number that's out of range, and the position of the model or site that has it.
pub data BadField { index: Size, field: Field }

// The positions of two sites in the caller's list.
pub data Neighbors { first: Size, second: Size }

// Memory and time grow with the square of the number of turbines, and running out of memory would
// end the caller's process. This is several times the size of the largest farms.
export const max_turbines = 2000

pub type Problem =
  | bad_model(BadField)
  | bad_curve(Size)           // This model's curve has under two points, or its speeds don't rise.
  | restart_above_stop(Size)  // This model's restart speed is above its stop speed.
  | bad_site(BadField)
  | unknown_model(Size)   // This site names a model that isn't in the list.
  | too_close(Neighbors)  // These two sites' rotors could strike each other.
  | too_many_sites
  | step_outlasts_wakes  // step_seconds is more than wake_seconds, as if the two were swapped.
  | bad_argument(Field)
  | unknown_turbine(Int)
  | accounts_full  // The accounts can't hold another step until they're reset.

pub Problem is Shown {
  fn text(self) -> Text {
    match self {
      :bad_model(bad) => "model {bad.index}: {bad.field.rule()}"
      :bad_curve(model) => "model {model}: the curve needs two or more points, with rising speeds"
      :restart_above_stop(model) => "model {model}: restart_speed can't be above stop_speed"
      :bad_site(bad) => "site {bad.index}: {bad.field.rule()}"
      :unknown_model(site) => "site {site}: there's no such model"
      :too_close(sites) => "sites {sites.first} and {sites.second} are too close for their rotors"
      :too_many_sites => "a farm can have at most {max_turbines} sites"
      :step_outlasts_wakes => "step_seconds can't be more than wake_seconds"
      :bad_argument(field) => field.rule()
      :unknown_turbine(turbine) => "there's no turbine {turbine}"
      :accounts_full => "the accounts hold a century of energy, and have to be reset"
    }
  }
}

// Returns a line of English for a log. The caller frees it.
export fn Problem.message(self) -> Text {
  claim never panics

  @text()
}

fn Field.rule(self) -> Text { "{@name} must be from {@low} to {@high}" }
