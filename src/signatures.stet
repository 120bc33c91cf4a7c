// A function's parameters and result, and how they're laid out.

// A piece of a signature as it's shown. A type's name can become a link, and the rest is plain.
pub type Fragment = type_name(Text) | plain(Text)

// `written_type` is one such as `Map<Text, shapes.Circle>?`, or is empty if it was left out.
pub data Parameter { name: Text, written_type: List<Fragment> }

pub type Signature { pub readonly parameters: List<Parameter>, pub result_type: List<Fragment>? }
  // No two parameters have the same name.
  claim every later in 0..@parameters.size {
    every earlier in 0..later { @parameters[earlier].name != @parameters[later].name }
  }

pub fn Signature.new() -> Signature { Signature { parameters: [], result_type: none } }

pub fn Signature.position_of(self, name: Str) -> Int? {
  claim if result is some(at) { @parameters.get(at)?.name == name }
  claim every at, parameter in @parameters {
    if parameter.name == name { result == at }
  }

  @parameters.find_where(parameter => parameter.name == name)
}

// Whether a parameter only got a new name. The lists are equally long, and neither of the two names
// in its position is in the other list.
pub spec fn is_renamed(before: [Parameter], after: [Parameter], position: Int) -> Bool {
  before.size == after.size
    and 0 <= position < before.size
    and (every each in after { each.name != before[position].name })
    and (every each in before { each.name != after[position].name })
}

// Whether this has the parameter that `before` has in this position, under its name or renamed.
pub fn Signature.keeps(self, before: Signature, position: Int) -> Bool {
  new_name = @parameters.get(position)?.name else return false
  old_name = before.parameters[position].name
  new_name == old_name
    or (@parameters.size == before.parameters.size
      and @position_of(old_name) is none
      and before.position_of(new_name) is none)
}

// Returns false if the name is taken.
pub fn Signature.add(edit self, take parameter: Parameter) -> Bool {
  claim result == not (old @parameters).any(other => other.name == (old parameter).name)
  claim @parameters == if result { old @parameters + [old parameter] } else { old @parameters }

  if @position_of(parameter.name) is not none { return false }
  @parameters.push(parameter)
  true
}

// Lays out all that follows a function's name, such as `(count: Int) -> Bytes`.
pub fn Signature.fragments(self) -> List<Fragment> {
  var fragments: List<Fragment> = [:plain("(")]
  for at, parameter in @parameters {
    comma = if at == 0 { "" } else { ", " }
    colon = if parameter.written_type.is_empty() { "" } else { ": " }
    fragments.push(:plain("{comma}{parameter.name}{colon}"))
    fragments.extend(parameter.written_type)
  }

  fragments.push(:plain(")"))
  if @result_type is some(returned) {
    fragments.push(:plain(" -> "))
    fragments.extend(returned)
  }

  fragments
}

pub fn text_of(fragments: [Fragment]) -> Text {
  fragments
    .map(fragment => match fragment {
      :type_name(text) | :plain(text) => text
    })
    .join("")
}

pub fn Signature.text(self) -> Text { text_of(@fragments()) }
