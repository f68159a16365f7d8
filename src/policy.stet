// The limits that an operator sets.
import settings

pub data Policy {
  grace: Duration = 30s,  // how long after a renewal its retry is forgiven
}

pub fn Policy.from_settings() -> Policy {
  usual = Policy {}
  Policy { grace: settings.duration("GRACE_PERIOD") else usual.grace }
}
