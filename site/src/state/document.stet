// The plan that's open, which is saved in the browser, and what's worked out from it.
import storage
import ../rules/example { huldufoss }
import ../rules/survey { Survey }

live saved = storage.slot("plan", huldufoss())

pub live current = @saved.value
pub live findings = Survey(@current)
