// The function that `order --first` names, and the warning if it doesn't end up first.

import cli
import system
import /src/image { Id }
import /src/layout { Layout }
import /src/names { Names }
import /src/reorder { Outcome }

pub data First { name: cli.AnyText, id: Id }

pub fn as_typed(argument: cli.AnyText) -> List<u8> { system.raw_name_bytes(argument.text()) }

pub fn First.find(name: cli.AnyText, parts: Layout, known: Names) -> First {
  proved require known.slots == parts.slots
  claim succeeds == known.all.has(as_typed(name))
  claim if succeeds { known.all.get(result.id) == as_typed(name) }

  id = parts.find(as_typed(name), known) else {
    shown = system.unquoted_line(name.text())
    fail cli.invalid("fnorder", "--first: the image has no function named {shown}")
  }

  First { name, id }
}

// Returns a warning if the function isn't going to be first.
pub fn First.warning(self, parts: Layout, outcome: Outcome) -> Text? {
  if @id == 0 or outcome.placed is not none { return none }
  "fnorder: warning: --first: {@name.text()} stays at address {parts.starts[@id]}, "
    + "since the original order was kept"
}
