// Which cards a frame appears on.
import ./cell_value { value_key }
import ./deck { Card }

pub type Condition =
  | always
  | filled(column: Text)
  | empty(column: Text)
  | equals(column: Text, value: Text)
  | differs(column: Text, value: Text)

pub fn Condition.column(self) -> Text? {
  match self {
    :always => none
    :filled(column) | :empty(column) | :equals(column, _) | :differs(column, _) => column
  }
}

pub fn Condition.holds_for(self, card: Card) -> Bool {
  match self {
    :always => true
    :filled(column) => not card.cell(column).is_empty()
    :empty(column) => card.cell(column).is_empty()
    :equals(column, value) => value_key(card.cell(column)) == value_key(value)
    :differs(column, value) => value_key(card.cell(column)) != value_key(value)
  }
}

pub fn Condition.describe(self) -> Text {
  match self {
    :always => "on every card"
    :filled(column) => "if {column} is filled in"
    :empty(column) => "if {column} is empty"
    :equals(column, value) => "if {column} is {value}"
    :differs(column, value) => "unless {column} is {value}"
  }
}
