// The pieces that are standing in the showroom, and so cost nothing to build.

// A sample as the command line describes it: a product's id, and a value for each option's name.
pub data Description { id: Text, choices: Map<Text, Text> }

pub Description is Shown {
  fn text(self) -> Text {
    "{@id}:{@choices.map((name, value) => "{name}={value}").join(",")}"
  }
}

pub Description is FromText {
  misfit = "must be ID:OPTION=VALUE,OPTION=VALUE and so on, with no option repeated"
  fn read(text: Str) -> Description? {
    (id, some(listed)) = text.cut(':') else return none
    var choices = Map<Text, Text>()
    if listed.is_empty() { return Description { id, choices } }

    for choice in listed.split(',') {
      (name, some(value)) = choice.cut('=') else return none
      if choices.has(name) { return none }
      choices[name] = value
    }

    Description { id, choices }
  }
}
