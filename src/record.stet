// One thing that happened to a rectangle of ground. It names no bed, so beds can change freely.
import json { Json }
import time { Date }
import ./calendar { Span }
import ./crops { Crop }
import ./ground { Rect }
import ./troubles { Trouble }

// A record's span is how long its planting stands, its manure is fresh, or its trouble lasts.
pub type Event = planting(Crop) | manure | trouble(Trouble)

pub data Record {
  number: Int,
  event: Event,
  area: Rect,
  span: Span,
  note: Text? = none,
  replaces: Int? = none,    // the number of the strawberry row that this one takes over from
  is_struck: Bool = false,  // A mistake stays in the file, and counts for nothing.
}

pub Record is Json

// Whether this is a planting that has the square centimetre at x,y on that day.
pub spec fn Record.grows_at(self, x: Int, y: Int, day: Date) -> Bool {
  not @is_struck and @event is :planting(_) and @area.covers(x, y) and @span.has(day)
}

pub fn Record.is_planting(self) -> Bool { not @is_struck and @event is :planting(_) }

pub fn Record.is_row(self) -> Bool {
  not @is_struck and @event is :planting(crop) and crop.habit is :strawberry
}

// Whether this is a strawberry row that hasn't been removed.
pub fn Record.is_standing_row(self) -> Bool { @is_row() and @span.until is none }

pub fn Record.clashes_with(self, other: Record) -> Bool {
  claim result
    == any x: Int, y: Int, day: Date { @grows_at(x, y, day) and other.grows_at(x, y, day) }

  @area.overlaps(other.area)
    and @is_planting()
    and other.is_planting()
    and @span.overlaps(other.span)
}

pub fn Record.title(self) -> Text {
  match @event {
    :planting(crop) => "#{@number} {crop.name}"
    :manure => "#{@number} manure"
    :trouble(trouble) => {
      harmed = if trouble.families.is_empty() {
        "every family"
      } else {
        trouble.families.map(family => "{family}").join(", ")
      }

      "#{@number} {trouble.name} (harms {harmed})"
    }
  }
}

pub Record is Shown {
  fn text(self) -> Text { "{@title()} at {@area}, {@span}" }
}
