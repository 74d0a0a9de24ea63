// The changes that an editor can send. They name things by id, so that they mean the same when they
// come from a stale copy.
import json { Json }
import ./state { ItemText }

pub type Id = Text where 1 <= it.size <= 64, "isn't an id"

// Where an appearance goes: under an item, and either beside another appearance or last.
pub data Place { parent: Id, before: Id? = none, after: Id? = none }
  where before is none or after is none, "can't have both `before` and `after`"

pub data Add { text: ItemText, to: Place }

pub type Change = add(Add)
pub Change is Json { tag = :member("type") }
