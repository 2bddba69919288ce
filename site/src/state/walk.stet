// The stops on the open parcel.
import ../rules/detection { Settings }
import ../rules/stops { Hints }
import ./notebook
import ./parcel

// The hints don't depend on these two settings, so their sliders needn't wait for them.
live other_settings = Settings { ..parcel.settings, sensitivity: 1, hits_needed: 1 }
live hints = Hints(parcel.scan, @other_settings)

pub live all = stops.list(notebook.corrections, parcel.survey.stands, @hints)
pub live unanswered = @all.count(stop => not stop.state.is_answered)
