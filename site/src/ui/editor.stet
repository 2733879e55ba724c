// The drawing that's open, and what follows from it.
import ../layout/plan { Plan }
import ../samples/samples { Sample }

pub var current = Sample.clinic.open()
pub live layout = Plan(@current)
