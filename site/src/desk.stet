// The plan that's open, and what follows from it.
import storage
import ./flags { flags_of }
import ./problems { problems_from }
import ./sample { sample_plan }
import ./versions { cost_of }

live saved = storage.slot("plan", sample_plan())

pub live plan = @saved.value
pub live cost = cost_of(@plan)
pub live flags = flags_of(@plan)
pub live problems = problems_from(@flags)
