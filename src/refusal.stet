// The reasons that a command is turned down, in the gardener's words.
import ./ground { Rect, Shape }
import ./name { Name }

pub type Refusal =
  | off_plot(area: Rect, plot: Shape)
  | bed_left_outside(Name)
  | no_bed(Name)
  | bed_name_taken(Name)
  | no_family(Name)
  | no_crop(Name)

pub Refusal is Shown {
  fn text(self) -> Text {
    match self {
      :off_plot(area, plot) => "{area} reaches outside the plot, which is {plot}"
      :bed_left_outside(name) => "the bed '{name}' would be outside the plot"
      :no_bed(name) => "there's no bed called '{name}' (see `garden beds`)"
      :bed_name_taken(name) => "there's already a bed called '{name}'"
      :no_family(name) =>
        "there's no family called '{name}' (see `garden crops`, or add it with `garden rest --new`)"
      :no_crop(name) =>
        "there's no crop called '{name}' (see `garden crops`, or add it with `garden crop`)"
    }
  }
}
