// Settings that several modules' tests share.
import json
import ./setting { Draft, Setting }

pub const playhouse_json: [u8] = embed "../samples/playhouse.json"

pub fn playhouse_draft() -> Draft { json.parse(playhouse_json).at("setting").decode<Draft>() }

pub fn playhouse() -> Setting { Setting(playhouse_draft()) }

// Positions in the playhouse's lists.
pub const olga = 0
pub const barnaby = 1
pub const cressida = 2
pub const stage = 0
pub const wings = 1
pub const gallery = 5
pub const foyer = 6
pub const lantern = 0
