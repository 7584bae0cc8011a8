// The ways in which the shop might have been run differently.

pub table Change | label: Str {
  empty_first    | "Empty presses first"
  second_press   | "A second nipping press"
  tomas_mends    | "Tomas mends and letters"
  dehumidifier   | "A dehumidifier"
}

// Which changes are on. It can't tell in what order they were switched.
pub data Changes {
  empty_first: Bool = false,
  second_press: Bool = false,
  tomas_mends: Bool = false,
  dehumidifier: Bool = false,
}

pub const as_it_happened = Changes {}

pub fn Changes.is_on(self, change: Change) -> edit Bool {
  match change {
    :empty_first => @empty_first
    :second_press => @second_press
    :tomas_mends => @tomas_mends
    :dehumidifier => @dehumidifier
  }
}
