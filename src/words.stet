// Puts events and forecasts into words. A tick is called a second.

// One name for each initial, which is more than the busiest night needs.
const sleeper_names: List<Text> = [
  "Mo", "Pia", "Otto", "Nell", "Gus", "Ida", "Kit", "Lou", "Hal", "Fay", "Rex", "Sal", "Tam",
  "Una", "Vic", "Wes", "Dot", "Eli", "Jo", "Yan", "Zed", "Quin", "Xia", "Ada", "Bea", "Cy",
]

pub fn sleeper_name(id: Size) -> Str { sleeper_names[id] }
