// Laws about what edits leave alone.

import /src/edits { Edit, edited }
import /src/option { Option }
import /src/record { Record }
import /src/table { Table }

// A worker doesn't lose an option or an operand that no edit was about.
pub proof fn keeps_unedited_option(table: Table, record: Record, edits: [Edit], index: Size) {
  require index < table.options.size
  require every change in edits { leaves_alone(change, table.options[index], index) }

  claim if edited(table, record, edits) returns changed {
    changed.values[index] == record.values[index]
  }
}

pub proof fn keeps_unedited_operands(table: Table, record: Record, edits: [Edit]) {
  require every change in edits { change is not :set_operands(_) }

  claim if edited(table, record, edits) returns changed { changed.operands == record.operands }
}

spec fn leaves_alone(change: Edit, option: Option, index: Size) -> Bool {
  match change {
    :set(new) => new.option != index
    :reset(target) => target != index
    :append(new) => new.option != index
    :set_operands(_) => true
    :set_command(command) => option.belongs_to(command)
  }
}
