// Carries out each command, and returns what to print.
import time { Date }
import ./calendar { Years }
import ./clearing
import ./command_line {
  AdviceOptions, BedCommand, Command, CropOptions, Dates, ManureOptions, PlantOptions, RestOptions,
  TroubleOptions, When,
}
import ./crops { Crop }
import ./garden { Garden, RowLife }
import ./ground { Rect, Shape }
import ./name { Name }
import ./place { Place }
import ./planning { Answer, Request }
import ./record { Record }
import ./refusal { Refusal }
import ./report
import ./rotation
import ./stay { Stay }
import ./store
import ./troubles { CommonTrouble, Trouble }
import ./wish { Wish }

pub fn run(command: Command, path: Path, today: Date) -> Text {
  // A record is only ended or struck out by the command for that, and only if it's named,
  // by its number or by its ground.
  claim before Garden.remove(_, number, _, _) { command is :remove(named, _) and named == number }
  claim before Garden.clear(_, _, _) { command is :clear(_, _) }
  claim before Garden.cure(_, number, _, _) { command is :cure(named, _) and named == number }
  claim before Garden.strike(_, number) { command is :strike(named) and named == number }

  // That holds of what's saved too, however the command came by it.
  claim before store.encode(now) {
    command is :init(_) or (last store.decode returned was and obeys(command, today, was, now))
  }

  // Nothing is saved that would then be refused for disagreeing with its list of crops.
  claim before store.encode(now) { now.knows_its_plantings() }

  // A plan is only saved if that's asked for, and it's the plan that was laid out for printing.
  claim if command is :plan(_, options) and not options.record { store.encode never called }
  claim before planning.carry_out(_, answers) { last report.plan(_, answers, _) returned _ }

  // How long a crop stays is what the gardener typed or the garden already knew, and never a guess.
  claim before Garden.define_crop(garden, crop) {
    (command is :crop(_, _, options) and options.habit == crop.habit)
      or any known in garden.crops { known.name == crop.name and known.habit == crop.habit }
  }

  match command {
    :init(size) => start(path, size)
    :resize(size) => store.change(path, garden => resize(edit garden, size))
    :bed(change) => store.change(path, garden => change_bed(edit garden, change))
    :beds => report.beds(store.load(path))
    :crop(name, family, options) =>
      store.change(path, garden => define_crop(edit garden, name, family, options))
    :rest(family, years, options) =>
      store.change(path, garden => set_rest(edit garden, family, years, options))
    :crops => report.crops(store.load(path))
    :plant(crop, place, options) =>
      store.change(path, garden => plant(edit garden, crop, place, options, today))
    :remove(number, when) =>
      store.change(path, garden => end_record(edit garden, :removed, number, when, today))
    :clear(place, when) => store.change(path, garden => clear(edit garden, place, when, today))
    :manure(place, options) =>
      store.change(path, garden => spread_manure(edit garden, place, options, today))
    :trouble(name, place, options) =>
      store.change(path, garden => note_trouble(edit garden, name, place, options, today))
    :cure(number, when) =>
      store.change(path, garden => end_record(edit garden, :cured, number, when, today))
    :strike(number) => store.change(path, garden => strike(edit garden, number))
    :history(place) => history(store.load(path), place)
    :check(crop, place, dates) => check(store.load(path), crop, place, dates, today)
    :advise(crops, options) => advise(store.load(path), crops, options, today)
    :plan(wishes, options) if options.record =>
      store.change(path, garden => record_plan(edit garden, wishes, options.on, today))
    :plan(wishes, options) => show_plan(store.load(path), wishes, options.on, today)
    :strawberries => report.schedule(store.load(path), today)
    :row_life(years) => store.change(path, garden => set_row_life(edit garden, years))
  }
}

// Whether each record is as it was, or has changed just as the command says.
spec fn obeys(command: Command, today: Date, was: Garden, now: Garden) -> Bool {
  now.records.size >= was.records.size and every i, record in was.records {
    now.records[i] == record or asks_for(command, today, was, record, now.records[i])
  }
}

spec fn asks_for(command: Command, today: Date, before: Garden, was: Record, now: Record) -> Bool {
  match command {
    :strike(number) => was.number == number and now == Record { ..was, is_struck: true }
    :remove(number, when) | :cure(number, when) => was.number == number
      and is_ended_on(was, now, when.on else today)
      // A record only gains days if the gardener types a date.
      and (when.on is not none or every day: Date { was.span.has(day) or not now.span.has(day) })
    :clear(place, when) => {
      named: Rect? = match place {
        :bed(name) => before.beds.get(name)
        :area(typed) => typed
      }

      named is some(area)
        and clearing.is_ready_to_clear(was, area, when.on else today)
        and is_ended_on(was, now, when.on else today)
    }
    else => false
  }
}

// Whether the record now ends on that day, and nothing else about it has changed.
spec fn is_ended_on(was: Record, now: Record, day: Date) -> Bool {
  now == Record { ..was, span: now.span }
    and now.span.from == was.span.from
    and now.span.until == day
}

// Whether the planting is still to come, and some record rules it out that didn't before.
spec fn is_spoiled(was: Garden, now: Garden, planting: Record, today: Date) -> Bool {
  any i, record in now.records {
    rotation.threatens(now, record, planting, today)
      and not (i < was.records.size and rotation.threatens(was, was.records[i], planting, today))
  }
}

// Whether every such planting has been found, to be warned of.
spec fn finds_all_spoiled(was: Garden, now: Garden, today: Date) -> Bool {
  every planting in now.records {
    not is_spoiled(was, now, planting, today)
      or (last rotation.newly_spoiled returned found
        and any spoiled in found { spoiled.planting == planting })
  }
}

fn start(path: Path, size: Shape) -> Text {
  store.create(path, Garden(size))
  "Started a garden on a plot of {size} metres.\n"
}

fn resize(edit garden: Garden, size: Shape) -> Text {
  garden.resize(size)
  "The plot is now {size} metres.\n"
}

fn change_bed(edit garden: Garden, change: BedCommand) -> Text {
  claim garden.records == old garden.records

  match change {
    :draw(name, area) => {
      reply = if garden.beds.get(name) is some(was) {
        "Redrew '{name}' at {area}. It was at {was}, where that ground's history stays.\n"
      } else {
        "Drew '{name}' at {area}.\n"
      }

      garden.draw_bed(name, area)
      reply
    }
    :rename(name, new_name) => {
      garden.rename_bed(name, new_name)
      "Renamed '{name}' to '{new_name}'.\n"
    }
    :erase(name) => {
      area = garden.bed(name)
      garden.erase_bed(name)
      "Erased '{name}'. It was at {area}, where that ground's history stays.\n"
    }
  }
}

// A crop that's already known keeps whatever the options leave out.
fn define_crop(edit garden: Garden, name: Name, family: Name, options: CropOptions) -> Text {
  known = garden.find_crop(name)
  crop = Crop {
    name,
    family,
    habit: options.habit else known?.habit else fail Refusal.no_habit,
    manure: options.manure else known?.manure else :ignores,
  }

  garden.define_crop(crop)
  "Saved {name}: {family} family, {crop.habit.name}, {crop.manure.name} fresh manure.\n"
}

fn set_rest(edit garden: Garden, family: Name, years: Years, options: RestOptions) -> Text {
  garden.set_rest(family, years, options.new)
  "Ground now rests {years.with_noun("year", "years")} from the {family} family.\n"
}

fn plant(
  edit garden: Garden,
  crop: Name,
  place: Place,
  options: PlantOptions,
  today: Date,
) -> Text {
  claim if succeeds and (old garden).knows_its_plantings() { garden.knows_its_plantings() }

  stay = Stay(garden.crop(crop), options.on else today, options.until, today)
  area = garden.locate(place)
  obstacles = rotation.obstacles(garden, stay, area)
  record = garden.plant(stay, area, options.note, options.replaces)
  report.recorded(record) + report.obstacle_warning(obstacles)
}

type Ending = removed | cured

// Gives a planting or a trouble its end, or corrects that day.
fn end_record(edit garden: Garden, ending: Ending, number: Int, when: When, today: Date) -> Text {
  claim if succeeds { finds_all_spoiled(old garden, garden, today) }

  was = garden.record(number)
  now = match ending {
    :removed => garden.remove(number, when.on, today)
    :cured => garden.cure(number, when.on, today)
  }

  report.new_end(was, now) + report.spoiled_planting_warnings(garden, was, now, today)
}

fn clear(edit garden: Garden, place: Place, when: When, today: Date) -> Text {
  // An earlier harvest spoils no planting, so there's none to look for or warn of.
  claim if succeeds {
    every planting in garden.records { not is_spoiled(old garden, garden, planting, today) }
  }

  area = garden.locate(place)
  day = when.on else today
  harvested = garden.clear(area, day)
  report.clearing(garden, harvested, garden.standing(area, day))
}

fn spread_manure(edit garden: Garden, place: Place, options: ManureOptions, today: Date) -> Text {
  area = garden.locate(place)
  report.recorded(garden.spread_manure(area, options.on else today, options.note))
}

fn note_trouble(
  edit garden: Garden,
  name: Name,
  place: Place,
  options: TroubleOptions,
  today: Date,
) -> Text {
  claim if succeeds { finds_all_spoiled(old garden, garden, today) }

  common = CommonTrouble.called(name)
  families = if options.harms.is_empty() and common is some(known) {
    known.families()
  } else {
    options.harms
  }

  area = garden.locate(place)
  years = options.years else common?.years
  record = garden.note_trouble(
    Trouble { name, families },
    area,
    options.on else today,
    years,
    options.note,
  )

  report.recorded(record) + report.spoiled_planting_warnings(garden, none, record, today)
}

fn strike(edit garden: Garden, number: Int) -> Text { "Struck out {garden.strike(number)}.\n" }

fn history(garden: Garden, place: Place?) -> Text {
  report.history(garden, garden.locate(place else :area(garden.plot.whole())))
}

fn check(garden: Garden, crop: Name, place: Place, dates: Dates, today: Date) -> Text {
  stay = Stay(garden.crop(crop), dates.on else today, dates.until, today)
  area = garden.locate(place)
  report.history(garden, area) + report.verdict(garden, stay, area)
}

fn advise(garden: Garden, crops: [Name], options: AdviceOptions, today: Date) -> Text {
  stays = crops.map(crop => Stay(garden.crop(crop), options.on else today, options.until, today))
  stays.map(stay => report.advice(garden, stay, options.size)).join("\n")
}

fn answer_wishes(garden: Garden, wishes: [Wish], on: Date?, today: Date) -> List<Answer> {
  claim if succeeds {
    every answer in result { garden.knows(answer.stay.crop) }
  }

  requests = wishes.map(wish => Request {
    stay: Stay(garden.crop(wish.crop), wish.from else on else today, wish.until, today),
    shape: wish.size,
  })

  planning.plan(garden, requests)
}

fn show_plan(garden: Garden, wishes: [Wish], on: Date?, today: Date) -> Text {
  report.plan(garden, answer_wishes(garden, wishes, on, today), today)
}

fn record_plan(edit garden: Garden, wishes: [Wish], on: Date?, today: Date) -> Text {
  answers = answer_wishes(garden, wishes, on, today)
  reply = report.plan(garden, answers, today)
  records = planning.carry_out(edit garden, answers)
  reply + records.map(record => report.recorded(record)).join("")
}

fn set_row_life(edit garden: Garden, years: RowLife) -> Text {
  garden.row_life = years
  "A strawberry row is now kept for {years.with_noun("year", "years")}.\n"
}
