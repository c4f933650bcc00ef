// Settings that several modules' tests share.
import json
import ./setting { Draft, Setting }

pub const playhouse_json: [u8] = embed "../samples/playhouse.json"

pub fn playhouse_draft() -> Draft { json.parse(playhouse_json).at("setting").decode<Draft>() }

pub fn playhouse() -> Setting { Setting(playhouse_draft()) }
