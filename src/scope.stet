// The named values of a lease, and which of them can be seen from where the parser is.
import ./expression { Definition, Fact, Formula }
import ./problem { Problem }

pub type Scope { pub readonly definitions: List<Definition> = [], visible: Map<Text, Size> = Map() }

const keywords = "and cap carry change else end floor growth if lease let max min money new not or payable review round term then to"

pub fn Scope.new() -> Scope { Scope {} }

pub fn is_keyword(word: Str) -> Bool { keywords.words().has(word) }

pub fn Scope.find(self, name: Str) -> Size? { @visible.get(name) }

// A name is only visible after its formula, so no value can depend on itself.
pub fn Scope.define(edit self, at: Size, name: Str, take formula: Formula) {
  if is_keyword(name) or Fact.from_name(name) is not none {
    fail Problem(at, "'{name}' is a word of the language, so choose another name")
  }

  if @visible.has(name) { fail Problem(at, "'{name}' already has a value") }
  @visible[name] = @definitions.size
  @definitions.push(Definition { name, formula })
}

// Hides the names that were defined since there were this many definitions.
pub fn Scope.hide_since(edit self, count: Size) {
  for definition in @definitions[count..] { _ = @visible.swap_remove(definition.name) }
}
