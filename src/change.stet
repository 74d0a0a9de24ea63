// The changes that an editor can send. They name things by id, so that they mean the same when they
// come from a stale copy.
import json { Json }
import ./item { ItemText }
import ./structure { Spot }

pub type Id = Text where 1 <= it.size <= 64, "isn't an id"

// Where an appearance goes: under an item, and either beside another appearance or last.
pub data Place { parent: Id, before: Id? = none, after: Id? = none }
  where before is none or after is none, "can't have both `before` and `after`"

pub fn Place.spot(self) -> Spot {
  if @before is some(id) { return :before(id) }
  if @after is some(id) { :after(id) } else { :last }
}

pub data Add { text: ItemText, to: Place, task: Bool = true }
pub data Mirror { item: Id, to: Place }
pub data Move { appearance: Id, to: Place }

// These two name the appearance that the editor saw above it, or around it. So two editors who
// both indent a line move it once, and a line leaves a mirrored branch where its editor was
// looking.
pub data Indent { appearance: Id, under: Id }
pub data Outdent { appearance: Id, out_of: Id }

pub data Collapse { appearance: Id, collapsed: Bool }

pub data Rewrite { item: Id, text: ItemText, text_version: Int }
pub data Complete { item: Id, done: Bool }
pub data Convert { item: Id, task: Bool }

pub data Delete { appearance: Id }
pub data DeleteEverywhere { item: Id }

pub type Change =
  | add(Add)
  | mirror(Mirror)
  | move(Move)
  | indent(Indent)
  | outdent(Outdent)
  | collapse(Collapse)
  | rewrite(Rewrite)
  | complete(Complete)
  | convert(Convert)
  | delete(Delete)
  | delete_everywhere(DeleteEverywhere)

pub Change is Json { tag = :member("type") }

pub type Target = item(Text) | appearance(Text)

// The neighbor in `before` or `after` isn't a target, since a change still makes sense without it.
pub fn Change.targets(self) -> List<Target> {
  claim every target: Target { result.has(target) == @names(target) }

  match self {
    :add(add) => [:item(add.to.parent)]
    :mirror(mirror) => [:item(mirror.item), :item(mirror.to.parent)]
    :move(move) => [:appearance(move.appearance), :item(move.to.parent)]
    :indent(indent) => [:appearance(indent.appearance), :appearance(indent.under)]
    :outdent(outdent) => [:appearance(outdent.appearance), :appearance(outdent.out_of)]
    :collapse(collapse) => [:appearance(collapse.appearance)]
    :rewrite(rewrite) => [:item(rewrite.item)]
    :complete(complete) => [:item(complete.item)]
    :convert(convert) => [:item(convert.item)]
    :delete(delete) => [:appearance(delete.appearance)]
    :delete_everywhere(delete) => [:item(delete.item)]
  }
}

// Whether a change names that item or appearance. A neighbor doesn't count.
pub spec fn Change.names(self, target: Target) -> Bool {
  match target {
    :item(id) => match self {
      :add(it) => id == it.to.parent
      :mirror(it) => id == it.item or id == it.to.parent
      :move(it) => id == it.to.parent
      :rewrite(it) => id == it.item
      :complete(it) => id == it.item
      :convert(it) => id == it.item
      :delete_everywhere(it) => id == it.item
      :indent(_) | :outdent(_) | :collapse(_) | :delete(_) => false
    }
    :appearance(id) => match self {
      :move(it) => id == it.appearance
      :indent(it) => id == it.appearance or id == it.under
      :outdent(it) => id == it.appearance or id == it.out_of
      :collapse(it) => id == it.appearance
      :delete(it) => id == it.appearance
      :add(_) | :mirror(_) | :rewrite(_) | :complete(_) | :convert(_) | :delete_everywhere(_) =>
        false
    }
  }
}
