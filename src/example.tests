// The site that most tests use, which is the one in README.md.
import json
import ./site { Plan, Site }

pub const site_file: [u8] = embed "../site.json"

pub fn plan() -> Plan {
  json.decode<Plan>(site_file) catch e { panic("site.json: {e}") }
}

pub fn site() -> Site {
  Site(plan()) catch e { panic("site.json: {e}") }
}
