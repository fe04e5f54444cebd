import ./ground { Rect }
import ./name { Name }

// Some ground, as the gardener points to it. A bed stands for wherever it's drawn now.
pub type Place = bed(Name) | area(Rect)

pub Place is Shown {
  fn text(self) -> Text {
    match self {
      :bed(name) => "{name}"
      :area(area) => "{area}"
    }
  }
}

pub Place is FromText {
  misfit = "must be a bed's name, or X,Y,WIDTHxLENGTH in metres such as 2,3,1.2x4"

  fn read(text: Str) -> Place? {
    if text.has(',') { :area(try Rect.read(text)) } else { :bed(try Name.read(text)) }
  }
}
