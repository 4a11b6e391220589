// Laws about the helpers that the code and its claims share. A slip in one of those would change
// both alike, so each is held to what README.md says.

import /src/option { Option, Value, can_be_passed }
import ./parsing { is_as_declared }
import ./required { is_something }

pub proof fn allows_just_what_was_declared(option: Option, value: Value) {
  claim option.allows(value) == (is_as_declared(option, value) and has_no_zero_byte(value))
}

spec fn has_no_zero_byte(value: Value) -> Bool {
  match value {
    :text(text) => not text.has(0)
    :list(items) => every item in items { not item.has(0) }
    else => true
  }
}

pub proof fn is_absent_only_if_unset_or_without_items(value: Value) {
  claim value.is_absent() == not is_something(value)
}

pub proof fn passes_any_byte_but_zero(bytes: [u8]) {
  claim can_be_passed(bytes) == every byte in bytes { byte != 0 }
}

pub proof fn is_global_or_in_its_own_commands(option: Option, command: Size?) {
  claim option.belongs_to(command)
    == (option.commands.size == 0 or any own in option.commands { command == own })
}

pub proof fn negates_as_documented(option: Option) {
  claim (option.negation() == :flag(false)) == (option.kind is :flag)
  claim (option.negation() == :number(0)) == (option.kind is :count(_))
  claim (option.negation() == :list([])) == (option.kind is :list)
  claim if option.kind is :number(_) | :text | :choice(_) {
    if option.default_value is :unset {
      option.negation() == :unset
    } else {
      option.negation() is none
    }
  }
}
