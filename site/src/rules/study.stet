// A study is its criteria and its two pictures.
import json { Json }
import ./criteria { Criteria }

pub table Drawing | label: Str {
  bullseye        | "Bullseye"
  checkers        | "Checkers"
  face            | "Face"
  stripes         | "Stripes"
  dots            | "Dots"
  star            | "Star"
}

pub type Picture = drawn(Drawing) | own(file_name: Text)

pub fn Picture.label(self) -> Text {
  match self {
    :drawn(drawing) => drawing.label
    :own(file_name) => file_name
  }
}

pub table Role | label: Str {
  familiar     | "Familiar"
  novel        | "New"
}

pub data Pictures { familiar: Picture = :drawn(:bullseye), novel: Picture = :drawn(:checkers) }

pub fn Pictures.with_role(self, role: Role) -> Picture {
  if role is :familiar { @familiar } else { @novel }
}

pub fn Pictures.has(self, picture: Picture) -> Bool { @familiar == picture or @novel == picture }

// Which of these pictures' files aren't among `files`.
pub fn Pictures.lacking(self, files: [Text]) -> List<Text> {
  claim every name: Text {
    result.has(name) == (@has(:own(name)) and not files.has(name))
  }

  var names = List<Text>()
  if @familiar is :own(name) and not files.has(name) { names.push(name) }
  if @novel is :own(name) and not files.has(name) { names.push(name) }
  names
}

pub fn Pictures.conflict(self) -> Text? {
  if @familiar == @novel { "The new picture has to differ from the familiar one." } else { none }
}

pub fn Pictures.choose(edit self, role: Role, picture: Picture) {
  if role is :familiar { @familiar = picture } else { @novel = picture }
}

// What a baby is given. Swapping makes the study's new picture the familiar one.
pub table Condition      | is_swapped: Bool | is_novel_first: Bool {
  familiar_first         | false            | false
  novel_first            | false            | true
  swapped_familiar_first | true             | false
  swapped_novel_first    | true             | true
}

pub fn Condition.first_test(self) -> Role {
  if @is_novel_first { :novel } else { :familiar }
}

pub fn Condition.label(self, pictures: Pictures) -> Text {
  "{pictures.under(self).familiar.label()} familiar, {@first_test().label.lower_ascii()} first"
}

pub fn Pictures.under(self, condition: Condition) -> Pictures {
  if condition.is_swapped { Pictures { familiar: @novel, novel: @familiar } } else { self }
}

pub data Study {
  name: Text = "My first study",
  criteria: Criteria = Criteria {},
  pictures: Pictures = Pictures {},
}

pub Study is Json

// Says why the study can't be run as it is.
pub fn Study.problem(self) -> Text? { @pictures.conflict() else @criteria.conflict() }

expect Study {}.problem() is none
expect Study { pictures: Pictures { novel: :drawn(:bullseye) } }.problem() is not none
