// The rules and profiles that tests and scripts share. A script can't import helpers.tests.

import ../../languages { czech, default_limit, english, french, german, polish }
import ../../nobreak { Profile, Rule, Spacing }

// Asks for `spacing` in every gap, even where two things touch.
pub fn everywhere_rule(spacing: Spacing, priority: Int = 0) -> Rule {
  Rule { name: "everywhere", spacing, priority, inserts: true }
}

pub fn everywhere(spacing: Spacing, limit: Size = 100) -> Profile {
  Profile { rules: [everywhere_rule(spacing)], limit }
}

// Asks to remove every space.
pub fn tight_rule(priority: Int = 0) -> Rule { Rule { name: "tight", spacing: :absent, priority } }

pub const tight = Profile { rules: [tight_rule()], limit: 30 }

pub fn all_languages(limit: Size = default_limit) -> List<Profile> {
  [english(limit), french(limit), german(limit), czech(limit), polish(limit)]
}

pub fn all_but_french() -> List<Profile> { all_languages().filter(profile => profile != french()) }
