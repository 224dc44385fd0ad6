// Finds people by name, as a paste has to.
import ./lines { People }
import ./person { Id, Person }
import ./spelling

// The page gives no name to two people, but a book that was saved or edited elsewhere may have.
pub type Match = nobody | one(Id) | several

// Its keys are those that `spelling.key` gives for the names.
pub type Directory { pub readonly matches: Map<Text, Match> }

pub spec fn names_differ(people: People) -> Bool {
  every id, member in people {
    every other_id, other in people {
      id == other_id or spelling.key(member.name) != spelling.key(other.name)
    }
  }
}

pub spec fn has_namesake(people: People, id: Id, member: Person) -> Bool {
  any other_id, other in people {
    other_id != id and spelling.key(other.name) == spelling.key(member.name)
  }
}

pub fn Directory.new(people: People) -> Directory {
  // Everyone is found by their name, unless they share it.
  claim every id, member in people {
    (result.find(member.name) == :several) == has_namesake(people, id, member)
  }

  claim every id, member in people {
    result.find(member.name) == :one(id) or result.find(member.name) == :several
  }

  // Nobody is found by a name that isn't theirs.
  claim every key, found in result.matches {
    if found is :one(id) {
      people.get(id) is some(member) and spelling.key(member.name) == key
    }
  }

  var matches = Map<Text, Match>()
  for id, member in people {
    invariant every seen, it in people {
      found = matches.get(spelling.key(it.name))
      _rest.has(seen) or found == some(:one(seen)) or found == some(:several)
    }

    invariant every key, found in matches {
      found != :nobody
        and if found is :one(owner) {
          not _rest.has(owner) and people.get(owner) is some(it) and spelling.key(it.name) == key
        }
    }

    invariant every other, it in people {
      if matches.get(spelling.key(it.name)) == some(:several) { has_namesake(people, other, it) }
    }

    key = spelling.key(member.name)
    matches[key] = if matches.has(key) { :several } else { :one(id) }
  }

  Directory { matches }
}

pub fn Directory.find(self, name: Str) -> Match { @matches.get(spelling.key(name)) else :nobody }
