// Loads the file that --require names.

import ./inputs { Unreadable }
import ./messages
import ./outcomes { Outcome }
import ./output { complain }
import ./rules { Refusal, Requirements }

// The user has been told why the rules can't be used, and the run ends with this outcome.
pub data Unusable { outcome: Outcome }

pub fn load(path: Path) -> Requirements {
  rules.parse(inputs.read_file(path)) catch e {
    source = inputs.shown_name(path)
    outcome = match e {
      Unreadable(why) => complain(:unreadable, messages.unreadable(source, why))
      Refusal(why) => complain(:bad_rules, messages.explain_refusal(source, why))
    }

    fail Unusable { outcome }
  }
}
