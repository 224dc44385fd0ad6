pub table Screen | label: Str {
  network        | "Network"
  activity       | "Activity"
  statements     | "Statements"
  rates          | "Rates"
}

pub var current = Screen.network

pub fn show(screen: Screen) { @current = screen }
