// The parcel that's open, and all that's worked out from it.
import storage
import ../made_up/forest
import ../made_up/laser
import ../rules/detection { Scan, Settings }
import ../rules/survey as surveying
import ./notebook

pub const count = 99
pub type Number = Int where 1 <= it <= count

live last_opened = storage.slot<Number>("parcel", 1)
live saved_settings = storage.slot("settings", Settings {})

// Each tab has its own parcel, and starts on the one that was opened last.
pub var number: Number = @last_opened.value
pub live settings = @saved_settings.value

pub live woods = forest.grow(@number)
pub live scan = Scan(laser.fly_over(@woods, @number))
live detected = detection.detect(@scan, @settings)

pub live survey =
  surveying.resolve(@scan.ground, @detected, notebook.corrections, @settings.hits_needed)

pub fn open(chosen: Number) {
  @number = chosen
  @last_opened.set(chosen)
}

pub fn set_settings(chosen: Settings) { @saved_settings.set(chosen) }
