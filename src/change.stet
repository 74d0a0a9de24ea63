// The changes that an editor can send. They name things by id, so that they mean the same when they
// come from a stale copy.
import json { Json }
import ./item { ItemText }
import ./structure { Spot }

pub type Id = Text where 1 <= it.size <= 64, "isn't an id"

// Where an appearance goes: under an item, and either beside another appearance or last.
pub data Place { parent: Id, before: Id? = none, after: Id? = none }
  where before is none or after is none, "can't have both `before` and `after`"

pub fn Place.spot(self) -> Spot {
  if @before is some(id) { return :before(id) }
  if @after is some(id) { :after(id) } else { :last }
}

pub data Add { text: ItemText, to: Place, task: Bool = true }
pub data Mirror { item: Id, to: Place }
pub data Move { appearance: Id, to: Place }

// These two name the appearance that the editor saw above it, or around it. So two editors who
// both indent a line move it once, and a line leaves a mirrored branch where its editor was
// looking.
pub data Indent { appearance: Id, under: Id }
pub data Outdent { appearance: Id, out_of: Id }

pub data Collapse { appearance: Id, collapsed: Bool }

pub data Rewrite { item: Id, text: ItemText, text_version: Int }
pub data Complete { item: Id, done: Bool }
pub data Convert { item: Id, task: Bool }

pub data Delete { appearance: Id }
pub data DeleteEverywhere { item: Id }

pub type Change =
  | add(Add)
  | mirror(Mirror)
  | move(Move)
  | indent(Indent)
  | outdent(Outdent)
  | collapse(Collapse)
  | rewrite(Rewrite)
  | complete(Complete)
  | convert(Convert)
  | delete(Delete)
  | delete_everywhere(DeleteEverywhere)

pub Change is Json { tag = :member("type") }

pub type Target = item(Text) | appearance(Text)

pub fn Target.id(self) -> Str {
  match self {
    :item(id) | :appearance(id) => id
  }
}

// The neighbor in `before` or `after` isn't a target, since a change still makes sense without it.
pub fn Change.targets(self) -> List<Target> {
  claim every target: Target { result.has(target) == @names(target) }

  match self {
    :add(add) => [:item(add.to.parent)]
    :mirror(mirror) => [:item(mirror.item), :item(mirror.to.parent)]
    :move(move) => [:appearance(move.appearance), :item(move.to.parent)]
    :indent(indent) => [:appearance(indent.appearance), :appearance(indent.under)]
    :outdent(outdent) => [:appearance(outdent.appearance), :appearance(outdent.out_of)]
    :collapse(collapse) => [:appearance(collapse.appearance)]
    :rewrite(rewrite) => [:item(rewrite.item)]
    :complete(complete) => [:item(complete.item)]
    :convert(convert) => [:item(convert.item)]
    :delete(delete) => [:appearance(delete.appearance)]
    :delete_everywhere(delete) => [:item(delete.item)]
  }
}

// Every id in a change, even a neighbor's.
pub fn Change.ids(self) -> List<Text> {
  var ids = List<Text>()
  _ = @map_ids(target => {
    ids.push(target.id())
    target.id()
  })

  ids
}

// Returns the same change with each id replaced, even a neighbor's.
pub inline fn Change.map_ids(self, new_id: fn(Target) -> Id) -> Change {
  match self {
    :add(it) => :add(Add { ..it, to: it.to.map_ids(new_id) })
    :mirror(it) => :mirror(Mirror { item: new_id(:item(it.item)), to: it.to.map_ids(new_id) })
    :move(it) =>
      :move(Move { appearance: new_id(:appearance(it.appearance)), to: it.to.map_ids(new_id) })
    :indent(it) => :indent(Indent {
      appearance: new_id(:appearance(it.appearance)),
      under: new_id(:appearance(it.under)),
    })
    :outdent(it) => :outdent(Outdent {
      appearance: new_id(:appearance(it.appearance)),
      out_of: new_id(:appearance(it.out_of)),
    })
    :collapse(it) => :collapse(Collapse { ..it, appearance: new_id(:appearance(it.appearance)) })
    :rewrite(it) => :rewrite(Rewrite { ..it, item: new_id(:item(it.item)) })
    :complete(it) => :complete(Complete { ..it, item: new_id(:item(it.item)) })
    :convert(it) => :convert(Convert { ..it, item: new_id(:item(it.item)) })
    :delete(it) => :delete(Delete { appearance: new_id(:appearance(it.appearance)) })
    :delete_everywhere(it) => :delete_everywhere(DeleteEverywhere { item: new_id(:item(it.item)) })
  }
}

inline fn Place.map_ids(self, new_id: fn(Target) -> Id) -> Place {
  Place {
    parent: new_id(:item(@parent)),
    before: @before.map(id => new_id(:appearance(id))),
    after: @after.map(id => new_id(:appearance(id))),
  }
}

// Whether a change names that item or appearance. A neighbor doesn't count.
pub spec fn Change.names(self, target: Target) -> Bool {
  match target {
    :item(id) => match self {
      :add(it) => id == it.to.parent
      :mirror(it) => id == it.item or id == it.to.parent
      :move(it) => id == it.to.parent
      :rewrite(it) => id == it.item
      :complete(it) => id == it.item
      :convert(it) => id == it.item
      :delete_everywhere(it) => id == it.item
      :indent(_) | :outdent(_) | :collapse(_) | :delete(_) => false
    }
    :appearance(id) => match self {
      :move(it) => id == it.appearance
      :indent(it) => id == it.appearance or id == it.under
      :outdent(it) => id == it.appearance or id == it.out_of
      :collapse(it) => id == it.appearance
      :delete(it) => id == it.appearance
      :add(_) | :mirror(_) | :rewrite(_) | :complete(_) | :convert(_) | :delete_everywhere(_) =>
        false
    }
  }
}
