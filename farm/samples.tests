// Values that the tests share.

import ./layout { Site }
import ./model { CurvePoint, Model }
import ./settings { Settings }
import ./statement { Statement }
import ./storm { StormLimits }
import ./wind { Wind }

// A 5 MW turbine with round numbers, which eases off above 20 m/s.
pub fn five_megawatts() -> Model {
  Model {
    rotor_diameter: 120.0,
    hub_height: 90.0,
    yaw_rate: 0.5,
    yaw_exponent: 2.0,
    storm: StormLimits { stop_speed: 25.0, restart_speed: 20.0, calm_seconds: 60 },
    curve: [
      CurvePoint { speed: 3.0, power: 50e3, thrust: 1.1 },
      CurvePoint { speed: 5.0, power: 400e3, thrust: 0.8 },
      CurvePoint { speed: 6.5, power: 900e3, thrust: 0.8 },
      CurvePoint { speed: 8.0, power: 1700e3, thrust: 0.8 },
      CurvePoint { speed: 10.0, power: 3300e3, thrust: 0.8 },
      CurvePoint { speed: 12.0, power: 5000e3, thrust: 0.5 },
      CurvePoint { speed: 20.0, power: 5000e3, thrust: 0.1 },
      CurvePoint { speed: 25.0, power: 3000e3, thrust: 0.05 },
    ],
  }
}

pub fn site_at(east: F64, north: F64) -> Site { Site { east, north, model: 0, heading: 270.0 } }

pub fn westerly(speed: F64) -> Wind { Wind { speed, direction: 270.0, turbulence: 0.06 } }

pub fn steps_of(step_seconds: Int) -> Settings {
  Settings { step_seconds, wake_seconds: 1800, drift_ratio: 1.0 }
}

pub const empty_statement = Statement { produced: 0, wake_loss: 0, shares: [], possible: 0 }
