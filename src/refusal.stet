// The reasons that a command is turned down, in the gardener's words.
import time { Date }
import ./ground { Rect, Shape }
import ./name { Name }
import ./record { Record }

pub type Refusal =
  | off_plot(area: Rect, plot: Shape)
  | bed_left_outside(Name)
  | no_bed(Name)
  | bed_name_taken(Name)
  | no_family(Name)
  | no_crop(Name)
  | no_habit
  | crop_on_record(Record)
  | record_left_outside(Record)
  | no_record(number: Int)
  | struck_out(number: Int)
  | not_a_planting(Record)
  | not_a_trouble(Record)
  | already_ended(Record)
  | cannot_replace(Record)
  | occupied(Record)
  | ends_too_soon(from: Date)
  | removal_in_future(crop: Name)
  | no_place(crop: Name)

pub Refusal is Shown {
  fn text(self) -> Text {
    match self {
      :off_plot(area, plot) => "{area} reaches outside the plot, which is {plot}"
      :bed_left_outside(name) => "the bed '{name}' would be outside the plot"
      :no_bed(name) => "there's no bed called '{name}' (see `garden beds`)"
      :bed_name_taken(name) => "there's already a bed called '{name}'"
      :no_family(name) =>
        "there's no family called '{name}' (see `garden crops`, or add it with `garden rest --new`)"
      :no_crop(name) =>
        "there's no crop called '{name}' (see `garden crops`, or add it with `garden crop`)"
      :no_habit => "a new crop needs --habit: annual, winter, strawberry, or perennial for a bush"
      :crop_on_record(record) =>
        "the crop's family and habit can't change while it's on record: {record}"
      :record_left_outside(record) => "a record would be outside the plot: {record}"
      :no_record(number) => "there's no record #{number} (see `garden history`)"
      :struck_out(number) => "record #{number} was struck out"
      :not_a_planting(record) => "that isn't a planting: {record}"
      :not_a_trouble(record) => "that isn't a soil trouble: {record}"
      :already_ended(record) => "that has already ended, so give --on to correct the date: {record}"
      :cannot_replace(record) =>
        "--replaces needs two standing strawberry rows, and the older would be {record}"
      :occupied(record) => "that ground is taken by {record}"
      :ends_too_soon(from) => "it has to end after {from}, the day that it starts"
      :removal_in_future(crop) =>
        "{crop} stays until it has really been removed, so that date can't be in the future"
      :no_place(crop) =>
        "there's no place for {crop}, so nothing was recorded (leave out --record to see why)"
    }
  }
}
