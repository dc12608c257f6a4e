// The districts that contain a property, and the limits that they tax it under.
import json { Json }
import ./units { Growth, Rate }

pub data TaxArea is Json {
  districts: List<District>,
  assessment_cap: Growth? = none,
  rate_ceiling: Rate? = none,
}

pub data District { name: Text, levies: List<Levy> }

// `is_under_ceiling` has no default, since a wrong guess would change other levies' rates too.
pub data Levy { name: Text, rate: Rate, is_under_ceiling: Bool }
