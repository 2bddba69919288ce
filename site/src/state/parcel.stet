// The parcel that's open, and all that's worked out from it.
import ../made_up/forest
import ../made_up/laser
import ../rules/detection { Scan, Settings }
import ../rules/survey as surveying { Corrections }

pub live number = 1
pub live woods = forest.grow(@number)
pub live scan = Scan(laser.fly_over(@woods, @number))

pub live settings = Settings {}
live detected = detection.detect(@scan, @settings)
pub live survey = surveying.resolve(@scan.ground, @detected, Corrections {}, @settings.hits_needed)
