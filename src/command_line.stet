// What can be typed. The comments on these types are the program's --help.
import cli
import time { Date }
import ./calendar { Years }
import ./crops { Appetite, Habit }
import ./garden { RowLife }
import ./ground { Rect, Shape }
import ./name { Name }
import ./place { Place }
import ./wish { Wish }

// Remembers what grew on each patch of a garden, and advises where crops can go.
// An AREA is X,Y,WIDTHxLENGTH in metres from the plot's south-west corner, such as 2,3,1.2x4.
// A PLACE is a bed's name or an AREA. A DATE is written 2027-05-10.
// A WISH is CROP[,SIZE][,FROM[,UNTIL]], such as cabbage or radish,1x2,2027-04-20,2027-06-01.
pub data Options {
  file: cli.File?,  // the garden's file, if it isn't garden.json
  command: Command,
}

pub Options is cli.Cli { file as "-f --file FILE", command as "COMMAND" }

pub type Command =
  | init(size: Shape)  // start a garden on a plot of this size, such as 20x30
  | resize(size: Shape)  // change the size of the plot
  | bed(BedCommand)  // draw, rename or erase a bed
  | beds  // list the beds
  | crop(name: Name, family: Name, CropOptions)  // add a crop, or change one
  | rest(family: Name, years: Years, RestOptions)  // set how long ground rests from a plant family
  | crops  // list the families, their rest periods and their crops
  | plant(crop: Name, place: Place, PlantOptions)  // record a planting
  | remove(number: Int, When)  // record that a planting was harvested or dug out
  | clear(place: Place, When)  // record that the season's crops in a place were harvested
  | manure(place: Place, ManureOptions)  // record that manure was spread
  | trouble(name: Name, place: Place, TroubleOptions)  // record a soil trouble, such as clubroot
  | cure(number: Int, When)  // record that a soil trouble is over
  | strike(number: Int)  // strike out a record that was a mistake
  | history(place: Place?)  // list all that happened to the ground under a place, or the whole plot
  | check(crop: Name, place: Place, Dates)  // say whether a crop can go in a place, and why
  | advise(crops: CropNames, AdviceOptions)  // rank the beds for each crop
  | plan(wishes: Wishes, PlanOptions)  // share out the beds among a season's wishes
  | strawberries  // schedule replacements for the strawberry rows
  | row_life(years: RowLife)  // set how many years a strawberry row is kept

pub type CropNames = List<Name> where it.size > 0
pub type Wishes = List<Wish> where it.size > 0

pub type BedCommand =
  | draw(name: Name, area: Rect)        // draw a bed, or redraw it somewhere else
  | rename(name: Name, new_name: Name)  // rename a bed
  | erase(name: Name)                   // erase a bed, and keep the history of its ground

pub data CropOptions {
  habit: Habit?,      // how long it stays, which a new crop needs
  manure: Appetite?,  // what it makes of fresh manure (a new crop ignores it)
}

pub CropOptions is cli.Cli { habit as "--habit", manure as "--manure" }

pub data RestOptions {
  new: Bool,  // add the family
}

pub RestOptions is cli.Cli

pub data PlantOptions {
  on: Date?,       // when it was planted, if not today
  until: Date?,    // when it was cleared, or will be
  note: Text?,     // anything to remember, such as the variety
  replaces: Int?,  // the number of the strawberry row that it replaces
}

pub PlantOptions is cli.Cli { on as "--on DATE", until as "--until DATE" }

pub data When {
  on: Date?,  // when it happened, if not today
}

pub When is cli.Cli { on as "--on DATE" }

pub data ManureOptions {
  on: Date?,    // when it was spread, if not today
  note: Text?,  // anything to remember, such as the kind and how much
}

pub ManureOptions is cli.Cli { on as "--on DATE" }

pub data TroubleOptions {
  on: Date?,          // when it was seen, if not today
  harms: List<Name>,  // a family that it harms (an unfamiliar trouble harms them all)
  years: Years?,      // how long it lasts (an unfamiliar trouble lasts until it's cured)
  note: Text?,        // anything to remember
}

pub TroubleOptions is cli.Cli { on as "--on DATE", harms as "--harms FAMILY" }

pub data Dates {
  on: Date?,     // when it would be planted, if not today
  until: Date?,  // when it would be cleared, if not after its season
}

pub Dates is cli.Cli { on as "--on DATE", until as "--until DATE" }

pub data AdviceOptions {
  on: Date?,     // when they would be planted, if not today
  until: Date?,  // when they would be cleared, if not after their season
  size: Shape?,  // find the best patch of this size in each bed, such as 1x3
}

pub AdviceOptions is cli.Cli {
  on as "--on DATE", until as "--until DATE", size as "--size WIDTHxLENGTH"
}

pub data PlanOptions {
  on: Date?,     // when a wish with no FROM would be planted, if not today
  record: Bool,  // record every wish as a planting, if they all have a place
}

pub PlanOptions is cli.Cli { on as "--on DATE" }
